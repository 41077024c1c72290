// `record`: the tester's marks, and the windows that they cut.
import json
import sim
import server/scenarios { HostProcess, run_command, start_command, wait }
import ../recording { Mark, What }
import ./kernel { Delay, Trouble, cause, end_troubles, set_clear_time, set_touched, with_game }
import ./tester {
  Pause, finish, record_for, recorded, recorded_events, short_sweeps, start_recording, timed_events,
  two_sweeps_ms, verdicts,
}

with scenarios

test "a mark is written before the window that it cuts, and a new sweep begins" {
  with_game(() => {
    recorder = start_recording()
    wait(1.2s)
    recorder.type_text("dark ")
    wait(300ms)
    recorder.type_text("cave \r\n\n")
    wait(1.2s)
    recorder.type_text("credits")
    finish(recorder)
    expect recorded()
      == "clear@0 read1000@10 <dark cave>@15 <scene 2>@15 read3000@15 clear@15 read1000@25 "
        + "<credits>@27 last@27 end@27"
  })
}

test "a mark that comes while the flags are being read is written first" {
  with_game(() => {
    recorder = start_recording()
    wait(500ms)
    cause(:stalled_read)
    wait(1s)
    recorder.type_text("cave\n")
    wait(500ms)
    scenarios.set_disk_fault(:ok)
    wait(500ms)
    finish(recorder)

    // The fake disk decides just when the stalled read goes on, so this leaves out the times.
    expect recorded().words().map(event => event.cut('@').0).join(" ")
      == "clear <cave> read1000 clear last end"
  })
}

// Checks that the mark is the next thing written after `earlier` events, apart from a clear.
fn expect_mark_first(earlier: Size, scene: Str) {
  expect recorded_events()[earlier..].first_where(event => event is not :clear)
    == What.mark(Mark { scene })
}

test "a mark at any moment is written before any window that it falls in" {
  run_as_written()  // Shorter tests try the same input damaged.
  with_game(() => {
    mark_ms = each(0..two_sweeps_ms)
    recorder = record_for(mark_ms)
    recorder.type_text("cave\n")
    wait(100ms)
    finish(recorder)
    earlier = timed_events().count(event => event.at_ms < mark_ms)
    expect_mark_first(earlier, "cave")
  })
}

test "a mark that comes in pieces while the flags are being read is written first" {
  with_game(() => {
    recorder = start_recording()
    wait(500ms)
    cause(:stalled_read)
    wait(1s)

    // The end of the input finishes the first of these, and the second is too long for one read.
    (repeats, ending) = each((1, ""), (20_000, "\n"))
    scene = "cave".repeat(repeats)
    recorder.type_text(scene + ending)
    recorder.close_input()
    wait(500ms)
    scenarios.set_disk_fault(:ok)
    expect recorder.wait_for_exit(1s) == 0
    expect_mark_first(1, scene)
  })
}

test "an unfinished line doesn't hold up the windows" {
  with_game(() => {
    recorder = start_recording()
    wait(900ms)
    recorder.type_text("ca")
    wait(2.6s)
    recorder.type_text("ve")
    finish(recorder)
    expect recorded() == "clear@0 read1000@10 read3000@30 clear@30 <cave>@35 last@35 end@35"
  })
}

test "a short scene that wasn't named doesn't pass as a part of an earlier one" {
  with_game(() => {
    recorder = start_command("record 7 -o run -w 1s --scene 'scene 1'")
    wait(3.5s)
    recorder.type_text("\n")
    wait(500ms)
    finish(recorder)
    expect verdicts() == ["scene 1 within_budget", "scene 2 unknown"]
  })
}

type SceneNumber = Int where 1 <= it <= 6
type Lines = List<SceneNumber?> where it.size <= 8

test "whatever the tester has called the other scenes, an unnamed one is new" (
  first: SceneNumber,
  lines: Lines,
) {
  with_game(() => {
    recorder = start_command("record 7 -o run --scene 'scene {first}'")
    for line in lines {
      recorder.type_text(if line is some(n) { "scene {n}\n" } else { "\n" })
    }

    finish(recorder)

    var names: List<Text> = ["scene {first}"]
    for event in recorded_events() {
      if event is :mark(mark) { names.push(mark.scene) }
    }

    expect names.size == lines.size + 1
    for at, line in lines {
      name = names[at + 1]
      expect if line is some(n) { name == "scene {n}" } else { not names[..at + 1].has(name) }
    }
  })
}

type Action = nothing | change_scene | stall_reads | free_reads | slow_clears | quick_clears
type Actions = List<(Action, Pause)> where it.size <= 24

// In scene N the game touches N KiB, so a window shows which scene it was really read in.
test "however marks fall among slow clears and reads, no window counts for the wrong scene" (
  actions: Actions,
) {
  with_game(() => {
    set_touched(0)
    recorder = start_command("record 7 -o run -w 10ms -w 30ms --scene 0")
    wait(300ms)
    var last_scene = 0
    for (action, pause_ms) in actions {
      match action {
        :nothing => {}
        :change_scene => {
          last_scene += 1
          recorder.type_text("{last_scene}\n")
          set_touched(last_scene)
        }
        :stall_reads => cause(:stalled_read, optional: true)
        :free_reads => scenarios.set_disk_fault(:ok)
        :slow_clears => cause(:slow_clear)
        :quick_clears => set_clear_time(0ms)
      }

      wait(Duration.from_ms(pause_ms))
    }

    scenarios.set_disk_fault(:ok)
    wait(2s)
    finish(recorder)

    found = json.parse(run_command("report run -b 1M --json").stdout)
    scenes = found.at("scenes").items().list()
    expect scenes.size == last_scene + 1
    for number, scene in scenes {
      touched = scene.at("touched").opt_int()
      expect scene.at("name").text() == "{number}"

      // Only the first and the last scene are sure to be long enough for a window.
      expect touched == number * 1024 or (touched is none and 0 < number < last_scene)
    }
  })
}

test "a window that a mark cuts protects a file, though the list overlaps at first" {
  with_game(() => {
    recorder = start_command("record 7 -o run -w 50ms -w 1s")
    wait(3.5s)
    cause(:overlap)
    recorder.type_text("cave\n")
    wait(50ms)
    set_touched(1024, movie_kib: 2048)
    wait(500ms)
    finish(recorder)
    expect not run_command("plan run --memory 4M").stdout.contains("unload  2.0 MiB  /movie")
    report = run_command("report run -b 1M").stdout
    expect report.contains("/movie (cold, but touched in a discarded window)\n")
  })
}

// Each is a delay, how long it lasts before a mark, and how long after.
type DelayedMarks = List<(Delay, Pause, Pause)> where it.size <= 6

test "whatever brief delay a mark falls in, the flags are read between it and the next clear" (
  delayed_marks: DelayedMarks,
) {
  with_game(() => {
    recorder = start_command(short_sweeps)
    wait(300ms)
    for (delay, before_ms, after_ms) in delayed_marks {
      cause(delay, optional: true)
      wait(Duration.from_ms(before_ms))
      recorder.type_text("cave\n")
      wait(Duration.from_ms(after_ms))
      end_troubles()
      wait(300ms)
    }

    finish(recorder)
    events = recorded_events()
    expect events.count(event => event is :mark(_)) == delayed_marks.size
    for at, event in events {
      if event is :mark(_) { expect events[at + 1] is :reading(_) }
    }
  })
}

// Marks a scene at 1.5s, and returns while the window that it cut is being tried again.
fn mark_during_overlap() -> HostProcess {
  sim.set_max_delay(0ms)
  recorder = start_recording()
  wait(1.5s)
  cause(:overlap)
  recorder.type_text("cave\n")
  wait(20ms)
  recorder
}

test "if a window that a mark cuts can't be had, recording goes on within 5 seconds" {
  with_game(() => {
    recorder = mark_during_overlap()
    trouble = each(Trouble.unreadable, :malformed, :stalled_read)
    cause(trouble)
    wait(if trouble is :stalled_read { 5.2s } else { 200ms })
    end_troubles()
    wait(1s)
    finish(recorder)
    expect recorded()
      == "clear@0 read1000@10 <cave>@15 "
        + if trouble is :stalled_read {
          "clear@65 read1000@75 last@77 end@77"
        } else {
          "clear@15 read1000@25 last@27 end@27"
        }
  })
}

test "a signal doesn't wait for a cut window's tries, and the last reading takes their place" {
  with_game(() => {
    recorder = mark_during_overlap()
    cause(:stalled_read)
    wait(1s)
    recorder.signal(:term)
    wait(4.5s)
    end_troubles()
    expect recorder.wait_for_exit(1s) == 0
    expect recorded() == "clear@0 read1000@10 <cave>@15 last@25 end@25"
  })
}
