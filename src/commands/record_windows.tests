// `record`: its windows, and what it does when one can't be measured.
import exec { Script }
import json
import sim
import server/scenarios { read_file, run_command, start_command, wait, write_file }
import ../recording { Header }
import ./kernel { cause, set_clear_time, set_touched, with_game }
import ./outcomes { refusal }
import ./tester { Pause, finish, recorded, short_sweeps, start_recording }

with scenarios

test "the flags are cleared once for each sweep, and read at each length" {
  with_game(() => {
    sim.set_max_delay(0ms)  // The fake disk's delays would add up, and shift the last times.
    recorder = start_recording()
    wait(4.5s)
    finish(recorder)
    expect recorded() == "clear@0 read1000@10 read3000@30 clear@30 read1000@40 last@45 end@45"
    expect json.decode<Header>((read_file("run") else "").lines()[0])
      == Header { program: "my (game) 2", pid: 7, windows_ms: [1000, 3000], first_scene: "start" }
    expect Exec.calls[1] == ["dd", "bs=1", "status=none", "of=/proc/7/clear_refs"]
    expect Exec.stdin_of(1) == "14"
  })
}

test "by default there are five lengths, and a scene needs three windows of 10s" {
  with_game(() => {
    recorder = start_command("record 7 -o run --scene menu")
    wait(30.5s)
    recorder.type_text("cave\n")
    wait(29.5s)
    finish(recorder)
    expect recorded()
      .starts_with("clear@0 read100@1 read300@3 read1000@10 read3000@30 read10000@100 clear@100 ")
    found = json.parse(run_command("report run -b 1M --json").stdout)
    expect found.at("sampling").json() == `{"longest_ms":10000,"min_windows":3}`
    expect found.at("scenes")
        .items()
        .map(scene => "{scene.at("name").text()} {scene.at("verdict").text()}")
      == ["menu within_budget", "cave unknown"]
  })
}

test "a window's length counts from the end of a slow clear, which is written before it begins" {
  with_game(() => {
    recorder = start_recording()
    wait(1.5s)
    set_clear_time(700ms)
    wait(3.5s)
    finish(recorder)
    expect recorded() == "clear@0 read1000@10 read3000@30 clear@30 read1000@47 last@50 end@50"
  })
}

test "the time that a slow clear takes isn't said to be covered" {
  with_game(() => {
    recorder = start_recording()
    wait(1.5s)
    set_clear_time(2s)
    wait(6s)
    set_clear_time(0s)
    wait(1s)
    finish(recorder)
    expect recorded()
      == "clear@0 read1000@10 read3000@30 clear@30 read1000@60 read3000@80 clear@80 last@85 end@85"
    expect run_command("report run -b 1M").stdout.contains("Valid windows cover 6.0s")
  })
}

// A touch is only sure to be seen if it comes after a clear has ended and before a reading begins.
test "a scene is covered for as long as its windows, and never while its flags are cleared" (
  clear_ms: Pause,
  last_ms: Pause,
) {
  with_game(() => {
    set_clear_time(Duration.from_ms(clear_ms))
    recorder = start_command(short_sweeps)
    wait(400ms + Duration.from_ms(last_ms))
    finish(recorder)

    found = json.parse(run_command("report run -b 1M --json").stdout)
    scene = found.at("scenes").item(0)
    sweeps = scene.at("curve").item(1).at("windows").int()
    expect sweeps > 0
    expect 30 * sweeps <= scene.at("watched_ms").int()
    expect scene.at("watched_ms").int() <= scene.at("played_ms").int() - clear_ms * sweeps
  })
}

test "pages that the kernel listed twice don't put a scene over the budget" {
  with_game(() => {
    cause(:overlap)
    recorder = start_recording()
    wait(1.2s)
    set_touched(4096)
    wait(2s)
    finish(recorder)
    expect run_command("report run -b 4M --min-windows 1").exit_code == 0
    expect recorded() == "clear@0 read1000@12 read3000@30 clear@30 last@32 end@32"
  })
}

test "a list that keeps overlapping only holds up a new scene, or the end, for 50 tries" {
  with_game(() => {
    sim.set_max_delay(0ms)  // The delays of so many tries would add up.
    cause(:overlap)
    recorder = start_recording()
    wait(500ms)
    recorder.type_text("cave\n")
    wait(1.2s)
    recorder.type_text("boss\n")
    wait(1.2s)
    if each(true, false) { recorder.close_input() } else { recorder.signal(:int) }
    expect recorder.wait_for_exit(1s) == 0
    expect recorded() == "clear@0 <cave>@5 clear@7 <boss>@17 clear@19 end@29"
  })
}

test "a running game whose flags can't be read or understood is an error, and not an ending" {
  with_game(() => {
    recorder = start_recording()
    wait(1.5s)
    cause(each(:unreadable, :malformed))
    expect recorder.wait_for_exit(2s) == 2
    expect recorded() == "clear@0 read1000@10"
  })
}

test "if the flags can't be cleared, no window is recorded" {
  with_game(() => {
    recorder = start_recording()
    wait(1.5s)
    Exec.register("dd", Script { code: 1, steps: [:read_to_end, :stderr("dd: denied\n")] })
    expect recorder.wait_for_exit(2s) == 2
    expect recorded() == "clear@0 read1000@10 read3000@30 clear@30"
    expect run_command("record 7 -o other")
      == refusal("can't clear the page flags of process 7: dd: denied")
    expect read_file("other") is none
  })
}

test "record refuses a missing process, an existing file and a bad length" {
  with_game(() => {
    write_file("run", "precious")
    expect run_command("record 8 -o other")
      == refusal("process 8 isn't running, or has no memory to measure")
    expect run_command("record 7 -o run") == refusal("run: it already exists")
    expect read_file("run") == "precious"
    expect run_command("record 7 -o other -w {each("0s", "1.5ms")}").exit_code == 2
  })
}

test "a recording whose recorder was killed is reported as far as it goes" {
  with_game(() => {
    recorder = start_recording()
    wait(3.5s)
    recorder.signal(:kill)
    found = json.parse(run_command("report run -b 1M --min-windows 1 --json").stdout)
    expect not found.at("is_complete").bool()
    expect found.at("cold_files").item(0).at("name").text() == "/movie"
  })
}

test "whatever fails while recording, what reached the disk can be reported" {
  with_game(() => {
    recorder = start_recording()
    wait(500ms)
    simulate(() => {
      wait(3s)
      recorder.type_text("cave\n")
      wait(4s)
      recorder.close_input()
      _ = recorder.wait_for_exit(1m)
    })

    scenarios.power_loss()
    expect run_command("report run -b 1M").exit_code == 3  // It's too short to pass.
  })
}
