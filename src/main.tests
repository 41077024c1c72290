// These tests run the real main on a simulated machine, and play the kernel by writing to its
// /proc. The scripts in test/ use the real kernel.
import exec { Script }
import json
import server/scenarios {
  CommandResult, HostProcess, read_file, remove_file, run_command, start_command, wait, write_file,
}
import sim
import ./recording { Event, Header, LastReading, Mark, Reading, What }
import ./samples { mapping, window }

with scenarios

const sample_recording: Str = embed "golden/recording.jsonl"
const sample_report: Str = embed "golden/report.json"  // It has spaces only for the reader's sake.
const expected_reports = embed "golden/reports/"
const expected_plans = embed "golden/plans/"

type GameEnd = gone | exiting | replaced

fn stat_line(id: Int, start_time: Int, mapped_bytes: Int) -> Text {
  "{id} (my (game) 2) S {"0 ".repeat(18)}{start_time} {mapped_bytes} 1 0\n"
}

fn set_status(start_time: Int = 500, mapped_bytes: Int = 4096) {
  write_file("/proc/7/stat", stat_line(7, start_time, mapped_bytes))
  write_file("/proc/7/status", "Name:\tTgid: 1\nTgid:\t7\nPid:\t7\n")
}

// The game has a heap of 4 MiB, and a movie of 2 MiB.
fn set_touched(heap_kib: Int, movie_kib: Int = 0) {
  write_file(
    "/proc/7/smaps",
    mapping("1000", "[heap]", 4096, heap_kib) + mapping("2000", "/movie", 2048, movie_kib),
  )
}

fn with_game(scene: fn()) {
  scenarios.run(main, autostart: false, () => {
    Exec.register("dd", Script { steps: [:read_to_end] })
    set_status()
    set_touched(1024)
    scene()
  })
}

fn set_clear_time(time: Duration, exit_code: Int = 0) {
  Exec.register("dd", Script { code: exit_code, steps: [:read_to_end, :sleep(time)] })
}

fn end_game(how: GameEnd) {
  match how {
    :gone => for name in ["stat", "status", "smaps"] { remove_file("/proc/7/{name}") }
    :exiting => set_status(mapped_bytes: 0)
    :replaced => set_status(start_time: 900)
  }
}

fn start_recording() -> HostProcess { start_command("record 7 -o run -w 3s -w 1s -w 3s") }

const short_sweeps = "record 7 -o run -w 10ms -w 30ms --scene menu"
const two_sweeps_ms = 110

// Only clears and waits take time here, so a sweep takes exactly 50ms.
fn record_for(elapsed_ms: Int) -> HostProcess {
  sim.set_max_delay(0ms)
  set_clear_time(15ms)
  recorder = start_command(short_sweeps)
  while not recorder.stderr().contains("recording") { wait(1ms) }
  wait(Duration.from_ms(elapsed_ms))
  recorder
}

fn finish(recorder: HostProcess) {
  recorder.close_input()
  expect recorder.wait_for_exit(1s) == 0
}

fn timed_events() -> List<Event> {
  lines = (read_file("run") else panic("there's no recording")).lines()
  lines[1..].map(line => json.decode<Event>(line))
}

fn recorded_events() -> List<What> { timed_events().map(event => event.what) }

// Lists the recording's events, each with its time in tenths of a second.
fn recorded() -> Text {
  timed_events()
    .map(event => {
      what = match event.what {
        :mark(mark) => "<{mark.scene}>"
        :clear => "clear"
        :reading(reading) => "read{reading.window_ms}"
        :last_reading(_) => "last"
        :end => "end"
      }

      "{what}@{(event.at_ms + 50) / 100}"
    })
    .join(" ")
}

// Lists each scene of the recording with its verdict.
fn verdicts() -> List<Text> {
  found = json.parse(run_command("report run -b 1M --json").stdout)
  found.at("scenes").items().map(scene => "{scene.at("name").text()} {scene.at("verdict").text()}")
}

test "the flags are cleared once for each sweep, and read at each length" {
  with_game(() => {
    sim.set_max_delay(0ms)  // The fake disk's delays would add up, and shift the last times.
    recorder = start_recording()
    wait(4.5s)
    finish(recorder)
    expect recorded() == "clear@0 read1000@10 read3000@30 clear@30 read1000@40 last@45 end@45"
    expect json.decode<Header>((read_file("run") else "").lines()[0])
      == Header { program: "my (game) 2", pid: 7, windows_ms: [1000, 3000], first_scene: "start" }
    expect Exec.calls[1] == ["dd", "bs=1", "status=none", "of=/proc/7/clear_refs"]
    expect Exec.stdin_of(1) == "14"
  })
}

test "by default there are five lengths, and a scene needs three windows of 10s" {
  with_game(() => {
    recorder = start_command("record 7 -o run --scene menu")
    wait(30.5s)
    recorder.type_text("cave\n")
    wait(29.5s)
    finish(recorder)
    expect recorded()
      .starts_with("clear@0 read100@1 read300@3 read1000@10 read3000@30 read10000@100 clear@100 ")
    found = json.parse(run_command("report run -b 1M --json").stdout)
    expect found.at("sampling").json() == `{"longest_ms":10000,"min_windows":3}`
    expect found.at("scenes")
        .items()
        .map(scene => "{scene.at("name").text()} {scene.at("verdict").text()}")
      == ["menu within_budget", "cave unknown"]
  })
}

test "a window's length counts from the end of a slow clear, which is written before it begins" {
  with_game(() => {
    recorder = start_recording()
    wait(1.5s)
    set_clear_time(700ms)
    wait(3.5s)
    finish(recorder)
    expect recorded() == "clear@0 read1000@10 read3000@30 clear@30 read1000@47 last@50 end@50"
  })
}

test "the time that a slow clear takes isn't said to be covered" {
  with_game(() => {
    recorder = start_recording()
    wait(1.5s)
    set_clear_time(2s)
    wait(6s)
    set_clear_time(0s)
    wait(1s)
    finish(recorder)
    expect recorded()
      == "clear@0 read1000@10 read3000@30 clear@30 read1000@60 read3000@80 clear@80 last@85 end@85"
    expect run_command("report run -b 1M").stdout.contains("Valid windows cover 6.0s")
  })
}

// The game has 4 MiB. It changed the protection of the middle two while the kernel listed them.
fn set_overlapping() {
  write_file(
    "/proc/7/smaps",
    mapping("100000", "", 3072, 3072, end: "400000")
      + mapping("200000", "", 3072, 3072, end: "500000"),
  )
}

test "pages that the kernel listed twice don't put a scene over the budget" {
  with_game(() => {
    set_overlapping()
    recorder = start_recording()
    wait(1.2s)
    set_touched(4096)
    wait(2s)
    finish(recorder)
    expect run_command("report run -b 4M --min-windows 1").exit_code == 0
    expect recorded() == "clear@0 read1000@12 read3000@30 clear@30 last@32 end@32"
  })
}

test "a list that keeps overlapping only holds up a new scene, or the end, for 50 tries" {
  with_game(() => {
    sim.set_max_delay(0ms)  // The delays of so many tries would add up.
    set_overlapping()
    recorder = start_recording()
    wait(500ms)
    recorder.type_text("cave\n")
    wait(1.2s)
    recorder.type_text("boss\n")
    wait(1.2s)
    if each(true, false) { recorder.close_input() } else { recorder.signal(:int) }
    expect recorder.wait_for_exit(1s) == 0
    expect recorded() == "clear@0 <cave>@5 clear@7 <boss>@17 clear@19 end@29"
  })
}

test "a window that a mark cuts protects a file, though the list overlaps at first" {
  with_game(() => {
    recorder = start_command("record 7 -o run -w 50ms -w 1s")
    wait(3.5s)
    set_overlapping()
    recorder.type_text("cave\n")
    wait(50ms)
    set_touched(1024, movie_kib: 2048)
    wait(500ms)
    finish(recorder)
    expect not run_command("plan run --memory 4M").stdout.contains("unload  2.0 MiB  /movie")
    report = run_command("report run -b 1M").stdout
    expect report.contains("/movie (cold, but touched in a discarded window)\n")
  })
}

test "a mark is written before the window that it cuts, and a new sweep begins" {
  with_game(() => {
    recorder = start_recording()
    wait(1.2s)
    recorder.type_text("dark ")
    wait(300ms)
    recorder.type_text("cave \r\n\n")
    wait(1.2s)
    recorder.type_text("credits")
    finish(recorder)
    expect recorded()
      == "clear@0 read1000@10 <dark cave>@15 <scene 2>@15 read3000@15 clear@15 read1000@25 "
        + "<credits>@27 last@27 end@27"
  })
}

test "a mark that comes while the flags are being read is written first" {
  with_game(() => {
    recorder = start_recording()
    wait(500ms)
    scenarios.set_disk_fault(:stalled("/proc/7/smaps"))
    wait(1s)
    recorder.type_text("cave\n")
    wait(500ms)
    scenarios.set_disk_fault(:ok)
    wait(500ms)
    finish(recorder)

    // The fake disk decides just when the stalled read goes on, so this leaves out the times.
    expect recorded().words().map(event => event.cut('@').0).join(" ")
      == "clear <cave> read1000 clear last end"
  })
}

// Checks that the mark is the next thing written after `earlier` events, apart from a clear.
fn expect_mark_first(earlier: Size, scene: Str) {
  expect recorded_events()[earlier..].first_where(event => event is not :clear)
    == What.mark(Mark { scene })
}

test "a mark at any moment is written before any window that it falls in" {
  run_as_written()  // Shorter tests try the same input damaged.
  with_game(() => {
    mark_ms = each(0..two_sweeps_ms)
    recorder = record_for(mark_ms)
    recorder.type_text("cave\n")
    wait(100ms)
    finish(recorder)
    earlier = timed_events().count(event => event.at_ms < mark_ms)
    expect_mark_first(earlier, "cave")
  })
}

test "a mark that comes in pieces while the flags are being read is written first" {
  with_game(() => {
    recorder = start_recording()
    wait(500ms)
    scenarios.set_disk_fault(:stalled("/proc/7/smaps"))
    wait(1s)

    // The end of the input finishes the first of these, and the second is too long for one read.
    (repeats, ending) = each((1, ""), (20_000, "\n"))
    scene = "cave".repeat(repeats)
    recorder.type_text(scene + ending)
    recorder.close_input()
    wait(500ms)
    scenarios.set_disk_fault(:ok)
    expect recorder.wait_for_exit(1s) == 0
    expect_mark_first(1, scene)
  })
}

test "an unfinished line doesn't hold up the windows" {
  with_game(() => {
    recorder = start_recording()
    wait(900ms)
    recorder.type_text("ca")
    wait(2.6s)
    recorder.type_text("ve")
    finish(recorder)
    expect recorded() == "clear@0 read1000@10 read3000@30 clear@30 <cave>@35 last@35 end@35"
  })
}

test "a short scene that wasn't named doesn't pass as a part of an earlier one" {
  with_game(() => {
    recorder = start_command("record 7 -o run -w 1s --scene 'scene 1'")
    wait(3.5s)
    recorder.type_text("\n")
    wait(500ms)
    finish(recorder)
    expect verdicts() == ["scene 1 within_budget", "scene 2 unknown"]
  })
}

type SceneNumber = Int where 1 <= it <= 6
type Lines = List<SceneNumber?> where it.size <= 8

test "whatever the tester has called the other scenes, an unnamed one is new" (
  first: SceneNumber,
  lines: Lines,
) {
  with_game(() => {
    recorder = start_command("record 7 -o run --scene 'scene {first}'")
    for line in lines {
      recorder.type_text(if line is some(n) { "scene {n}\n" } else { "\n" })
    }

    finish(recorder)

    var names: List<Text> = ["scene {first}"]
    for event in recorded_events() {
      if event is :mark(mark) { names.push(mark.scene) }
    }

    expect names.size == lines.size + 1
    for at, line in lines {
      name = names[at + 1]
      expect if line is some(n) { name == "scene {n}" } else { not names[..at + 1].has(name) }
    }
  })
}

type Action = nothing | change_scene | stall_reads | free_reads | slow_clears | quick_clears
type Pause = Int where 0 <= it <= 70
type Actions = List<(Action, Pause)> where it.size <= 24

// In scene N the game touches N KiB, so a window shows which scene it was really read in.
test "however marks fall among slow clears and reads, no window counts for the wrong scene" (
  actions: Actions,
) {
  with_game(() => {
    set_touched(0)
    recorder = start_command("record 7 -o run -w 10ms -w 30ms --scene 0")
    wait(300ms)
    var last_scene = 0
    for (action, pause_ms) in actions {
      match action {
        :nothing => {}
        :change_scene => {
          last_scene += 1
          recorder.type_text("{last_scene}\n")
          set_touched(last_scene)
        }
        :stall_reads => scenarios.set_disk_fault(:stalled("/proc/7/smaps"), optional: true)
        :free_reads => scenarios.set_disk_fault(:ok)
        :slow_clears => set_clear_time(100ms)
        :quick_clears => set_clear_time(0ms)
      }

      wait(Duration.from_ms(pause_ms))
    }

    scenarios.set_disk_fault(:ok)
    wait(2s)
    finish(recorder)

    found = json.parse(run_command("report run -b 1M --json").stdout)
    scenes = found.at("scenes").items().list()
    expect scenes.size == last_scene + 1
    for number, scene in scenes {
      touched = scene.at("touched").opt_int()
      expect scene.at("name").text() == "{number}"

      // Only the first and the last scene are sure to be long enough for a window.
      expect touched == number * 1024 or (touched is none and 0 < number < last_scene)
    }
  })
}

type Hitch = overlap | stalled_read | slow_clear

fn begin_hitch(hitch: Hitch) {
  match hitch {
    :overlap => set_overlapping()
    :stalled_read => scenarios.set_disk_fault(:stalled("/proc/7/smaps"), optional: true)
    :slow_clear => set_clear_time(100ms)
  }
}

fn end_hitches() {
  scenarios.set_disk_fault(:ok)
  set_touched(1024)
  set_clear_time(0ms)
}

// Each is a hitch, how long it lasts before a mark, and how long after.
type HitchedMarks = List<(Hitch, Pause, Pause)> where it.size <= 6

test "whatever brief hitch a mark falls in, the flags are read between it and the next clear" (
  hitched_marks: HitchedMarks,
) {
  with_game(() => {
    recorder = start_command(short_sweeps)
    wait(300ms)
    for (hitch, before_ms, after_ms) in hitched_marks {
      begin_hitch(hitch)
      wait(Duration.from_ms(before_ms))
      recorder.type_text("cave\n")
      wait(Duration.from_ms(after_ms))
      end_hitches()
      wait(300ms)
    }

    finish(recorder)
    events = recorded_events()
    expect events.count(event => event is :mark(_)) == hitched_marks.size
    for at, event in events {
      if event is :mark(_) { expect events[at + 1] is :reading(_) }
    }
  })
}

// A touch is only sure to be seen if it comes after a clear has ended and before a reading begins.
test "a scene is covered for as long as its windows, and never while its flags are cleared" (
  clear_ms: Pause,
  last_ms: Pause,
) {
  with_game(() => {
    set_clear_time(Duration.from_ms(clear_ms))
    recorder = start_command(short_sweeps)
    wait(400ms + Duration.from_ms(last_ms))
    finish(recorder)

    found = json.parse(run_command("report run -b 1M --json").stdout)
    scene = found.at("scenes").item(0)
    sweeps = scene.at("curve").item(1).at("windows").int()
    expect sweeps > 0
    expect 30 * sweeps <= scene.at("watched_ms").int()
    expect scene.at("watched_ms").int() <= scene.at("played_ms").int() - clear_ms * sweeps
  })
}

type Stop = end_of_input | int | term | hup

fn stop(recorder: HostProcess, how: Stop) {
  match how {
    :end_of_input => recorder.close_input()
    :int => recorder.signal(:int)
    :term => recorder.signal(:term)
    :hup => recorder.signal(:hup)
  }
}

test "a file that's first used just before the stop is cold, with a warning" {
  with_game(() => {
    recorder = start_command("record 7 -o run -w 1s")
    wait(3.4s)
    set_touched(1024, movie_kib: 2048)
    wait(300ms)
    stop(recorder, each(Stop.all))
    expect recorder.wait_for_exit(1s) == 0
    outcome = run_command("report run -b 1M")
    expect outcome.exit_code == 0
    expect outcome.stdout.contains("2.0 MiB  /movie  but touched in a discarded window\n")
    expect outcome.stdout.contains("/movie (cold, but touched in a discarded window)\n")
    expect outcome.stdout.contains("Valid windows cover 3.0s, with 1 discarded.")
  })
}

// The second sweep's flags are cleared from 50ms to 65ms, and read at 75ms and 95ms. Each reading
// is written 5ms later. The end of input lets a clear or a reading finish, and a signal doesn't.
// A stop in the very millisecond that a wait ends is still seen by that wait.
test "a touch before a stop at any moment gives a warning if a window is open, and nothing more" {
  run_as_written()  // Shorter tests try the same input damaged.
  with_game(() => {
    (stop_ms, how) = (each(50..100), each(Stop.all))
    is_open = if how is :end_of_input { 50 < stop_ms <= 95 } else { stop_ms > 65 }
    recorder = record_for(stop_ms)
    set_touched(4096, movie_kib: 2048)
    stop(recorder, how)
    expect recorder.wait_for_exit(1s) == 0

    outcome = run_command("report run -b 1M --min-windows 1 --json")
    found = json.parse(outcome.stdout)
    scene = found.at("scenes").item(0)
    for cold in [found.at("cold_files"), scene.at("cold")] {
      expect cold.json()
        == "[\{\"name\":\"/movie\",\"loaded\":{2 * mib},\"touched_in_discarded\":{is_open}}]"
    }

    expect scene.at("discarded_windows").int() == if is_open { 1 } else { 0 }
    expect outcome.exit_code == 0 and scene.at("touched").int() == mib
  })
}

test "the last window belongs to the scene in which it began" {
  with_game(() => {
    recorder = start_command("record 7 -o run -w 1s")
    wait(3.5s)
    set_touched(1024, movie_kib: 2048)
    recorder.type_text("credits")  // The end of the input finishes this mark.
    finish(recorder)
    found = json.parse(run_command("report run -b 1M --json").stdout)
    expect found.at("scenes").items().map(scene => scene.at("discarded_windows").int()) == [1, 0]
    expect found.at("scenes").item(0).at("cold").item(0).at("touched_in_discarded").bool()
  })
}

type Obstacle = ended(GameEnd) | unreadable | malformed | overlapping | stalled

fn obstruct(obstacle: Obstacle) {
  match obstacle {
    :ended(way) => end_game(way)
    :unreadable => remove_file("/proc/7/smaps")
    :malformed => set_touched(4097)
    :overlapping => set_overlapping()
    :stalled => scenarios.set_disk_fault(:stalled("/proc/7/smaps"))
  }
}

// Marks a scene at 1.5s, and returns while the window that it cut is being tried again.
fn mark_during_overlap() -> HostProcess {
  sim.set_max_delay(0ms)
  recorder = start_recording()
  wait(1.5s)
  set_overlapping()
  recorder.type_text("cave\n")
  wait(20ms)
  recorder
}

test "if a window that a mark cuts can't be had, recording goes on within 5 seconds" {
  with_game(() => {
    recorder = mark_during_overlap()
    obstacle = each(Obstacle.unreadable, :malformed, :stalled)
    obstruct(obstacle)
    wait(if obstacle is :stalled { 5.2s } else { 200ms })
    end_hitches()
    wait(1s)
    finish(recorder)
    expect recorded()
      == "clear@0 read1000@10 <cave>@15 "
        + if obstacle is :stalled {
          "clear@65 read1000@75 last@77 end@77"
        } else {
          "clear@15 read1000@25 last@27 end@27"
        }
  })
}

test "a signal doesn't wait for a cut window's tries, and the last reading takes their place" {
  with_game(() => {
    recorder = mark_during_overlap()
    obstruct(:stalled)
    wait(1s)
    recorder.signal(:term)
    wait(4.5s)
    end_hitches()
    expect recorder.wait_for_exit(1s) == 0
    expect recorded() == "clear@0 read1000@10 <cave>@15 last@25 end@25"
  })
}

test "if the last reading can't be had, the recording still ends promptly and is complete" (
  obstacle: Obstacle,
  how: Stop,
) {
  with_game(() => {
    recorder = start_recording()
    wait(1.5s)
    obstruct(obstacle)
    stop(recorder, how)
    expect recorder.wait_for_exit(if obstacle is :stalled { 6s } else { 1s }) == 0
    expect recorder.stderr().contains("couldn't read the last window")
    expect recorded() == "clear@0 read1000@10 end@15"
  })
}

test "a last reading that overlaps or is slow is still taken, despite another stop, and isn't play" {
  with_game(() => {
    recorder = start_recording()
    wait(1.5s)
    if each(true, false) {
      set_overlapping()
    } else {
      scenarios.set_disk_fault(:stalled("/proc/7/smaps"))
    }

    stop(recorder, each(Stop.all))
    wait(210ms)
    stop(recorder, each(:int, :term, :hup))
    wait(10ms)
    scenarios.set_disk_fault(:ok)
    set_touched(1024)
    expect recorder.wait_for_exit(1s) == 0
    expect recorded() == "clear@0 read1000@10 last@15 end@15"
  })
}

test "a second Ctrl-C during a slow reading is ignored" {
  with_game(() => {
    recorder = start_recording()
    wait(500ms)
    obstruct(:stalled)
    wait(600ms)
    recorder.signal(:int)
    wait(210ms)
    recorder.signal(:int)
    wait(100ms)
    end_hitches()
    expect recorder.wait_for_exit(1s) == 0
    expect recorded_events() is [:clear, :last_reading(_), :end]
  })
}

table Gap   | time: Duration {
  instant   | 0ms
  brief     | 20ms
  impatient | 210ms
  long      | 40s
}

type Stops = List<(Stop, Gap)> where 1 <= it.size <= 4

test "any stops, however far apart and whatever they interrupt, leave a complete recording" (
  hitch: Hitch?,
  has_slow_disk: Bool,
  has_mark: Bool,
  first_ms: Pause,
  stops: Stops,
) {
  with_game(() => {
    recorder = record_for(0)
    if has_slow_disk { scenarios.set_disk_fault(:stalled("run"), optional: true) }
    if hitch is some(kind) { begin_hitch(kind) }
    wait(Duration.from_ms(first_ms))
    if has_mark { recorder.type_text("cave\n") }
    for (how, gap) in stops {
      stop(recorder, how)
      wait(gap.time)
    }

    end_hitches()
    wait(1s)  // After a long stall, the fake disk takes up to this long to go on.
    expect recorder.wait_for_exit(1s) == 0
    expect recorded_events().last() == :end
    expect json.parse(run_command("report run -b 1M --json").stdout).at("is_complete").bool()
  })
}

test "a stop that comes as soon as the recording exists leaves it complete" {
  with_game(() => {
    sim.set_max_delay(0ms)
    scenarios.set_disk_fault(:slow(1s))
    recorder = start_recording()
    while read_file("run") is none { wait(1ms) }
    stop(recorder, each(Stop.all))
    expect recorder.wait_for_exit(5s) == 0
    expect recorded_events().last() == :end
  })
}

// SIGTERM to the recorder's group reaches dd too, if that's just starting, and can end it first.
test "a signal that ends a clear before the recorder sees it still finishes the recording" {
  with_game(() => {
    recorder = record_for(40)
    set_clear_time(15ms, exit_code: 143)
    wait(26ms)
    recorder.signal(:term)
    expect recorder.wait_for_exit(1s) == 0
    expect recorded_events()[3..] == [:clear, :end]
  })
}

type Failure = clear_fails | unreadable | malformed

test "a stop leaves a complete recording, whatever fails in the clear or reading that it meets" {
  with_game(() => {
    sim.set_max_delay(0ms)
    recorder = start_recording()
    wait(2.99s)  // A reading is about to begin, and then a clear.
    failure = each(Failure.all)
    match failure {
      :clear_fails => set_clear_time(1s, exit_code: 1)
      :unreadable => obstruct(:unreadable)
      :malformed => obstruct(:malformed)
    }

    if failure is not :clear_fails { scenarios.set_disk_fault(:stalled("/proc/7/stat")) }
    wait(500ms)
    stop(recorder, each(Stop.all))
    wait(100ms)
    scenarios.set_disk_fault(:ok)
    expect recorder.wait_for_exit(2s) == 0
    expect run_command("report run -b 1M").stdout.contains("(1 window unread)\n")
  })
}

test "a stop doesn't pass off a recording as complete if the disk lost a line of it" {
  with_game(() => {
    recorder = start_recording()
    wait(1.5s)
    scenarios.set_disk_fault(:full)
    recorder.type_text("cave\n")
    wait(20ms)
    scenarios.set_disk_fault(:ok)
    stop(recorder, each(Stop.all))
    expect recorder.wait_for_exit(1s) == 2 and recorder.stderr().contains("touched: run: ")
    expect run_command("report run -b 1M").stderr.contains("the recording was cut short")
  })
}

test "a signal finishes the recording, which then survives a power cut" {
  with_game(() => {
    recorder = start_recording()
    wait(1.5s)
    recorder.signal(each(:int, :term, :hup))
    expect recorder.wait_for_exit(1s) == 0
    scenarios.power_loss()
    expect recorded() == "clear@0 read1000@10 last@15 end@15"
  })
}

// After a signal the recorder can't see marks any more, so it can't vouch for the open window.
test "a signal at any moment ends the recording, and no valid window is written after it" {
  run_as_written()  // Shorter tests try the same input damaged.
  with_game(() => {
    signal_ms = each(0..two_sweeps_ms)
    recorder = record_for(signal_ms)
    recorder.signal(:int)
    expect recorder.wait_for_exit(1s) == 0
    events = timed_events()
    expect events.last() == Event { at_ms: signal_ms, what: :end }
    expect events.filter(event => event.what is :reading(_)).map(event => Int(event.at_ms))
      == [30, 50, 80, 100].filter(at_ms => at_ms <= signal_ms)
  })
}

test "a game that ends during a clear finishes the recording, though the clear fails" {
  with_game(() => {
    recorder = start_recording()
    wait(1.5s)
    set_clear_time(1s, exit_code: 1)
    wait(2s)
    end_game(each(GameEnd.all))
    expect recorder.wait_for_exit(1s) == 0 and recorder.stderr().contains("the game has ended")
    expect recorded() == "clear@0 read1000@10 read3000@30 clear@30 end@35"
  })
}

test "a game that ends at any moment isn't cleared or measured again" {
  run_as_written()  // Shorter tests try the same input damaged.
  with_game(() => {
    recorder = record_for(each(0..two_sweeps_ms))
    clears = Exec.calls.size
    set_touched(0)
    end_game(each(GameEnd.all))
    expect recorder.wait_for_exit(1s) == 0 and Exec.calls.size == clears
    events = recorded_events()
    expect events.last() == :end
    for event in events {
      if event is :reading(reading) { expect reading.memory.total.touched == 1024 * 1024 }
    }
  })
}

test "nothing is recorded of a game that's gone, exiting or replaced" {
  with_game(() => {
    recorder = start_recording()
    wait(1.5s)
    end_game(each(GameEnd.all))
    expect recorder.wait_for_exit(2s) == 0 and recorder.stderr().contains("the game has ended")
    expect recorded() == "clear@0 read1000@10 end@15"
  })
}

test "play ends when the game exits, and not when its window would have" {
  with_game(() => {
    recorder = start_command("record 7 -o run")
    wait(3.5s)
    end_game(each(GameEnd.all))
    expect recorder.wait_for_exit(500ms) == 0
    expect run_command("report run -b 1M").stdout.contains("Played for 3.5s in 1 visit.")
  })
}

type Tenths = Int where 0 <= it <= 60
type WindowTenths = List<Tenths> where 1 <= it.size <= 3

test "whatever the windows and the clears, the recording ends within half a second of the game" (
  windows: WindowTenths,
  clear_tenths: Tenths,
  played_tenths: Tenths,
  how: GameEnd,
) {
  with_game(() => {
    sim.set_max_delay(0ms)
    lengths = windows.map(tenths => "-w {50 + tenths * 100}ms").join(" ")
    recorder = start_command("record 7 -o run {lengths}")
    while not recorder.stderr().contains("recording") { wait(1ms) }
    set_clear_time(Duration.from_ms(clear_tenths * 100))
    played_ms = played_tenths * 100
    wait(Duration.from_ms(played_ms))
    end_game(how)
    expect recorder.wait_for_exit(500ms) == 0 and recorder.stderr().contains("the game has ended")
    expect timed_events().last() is some(last)
      and last.what is :end
      and played_ms <= last.at_ms <= played_ms + 500
  })
}

fn refusal(message: Str) -> CommandResult {
  CommandResult { exit_code: 2, stderr: "touched: {message}\n" }
}

table Thread | id: Int {
  first      | 7
  second     | 71
  third      | 72
}

fn start_thread(id: Int) {
  for folder in ["/proc/{id}", "/proc/7/task/{id}"] {
    write_file("{folder}/stat", stat_line(id, 500 + id, 4096))
    write_file("{folder}/status", "Tgid:\t7\nPid:\t{id}\n")
    write_file("{folder}/smaps", read_file("/proc/7/smaps") else panic("the game has memory"))
  }
}

// The first thread stays as a zombie with no memory, and the others vanish.
fn end_thread(id: Int) {
  if id == 7 {
    set_status(mapped_bytes: 0)
    write_file("/proc/7/smaps", "")
    return
  }

  for name in ["stat", "status", "smaps"] {
    remove_file("/proc/{id}/{name}")
    remove_file("/proc/7/task/{id}/{name}")
  }
}

type Exits = List<(Thread, Pause)> where it.size <= 4

test "whichever thread is named, a game has one recorder, which goes on until its last thread ends" (
  named: Thread,
  named_again: Thread,
  exits: Exits,
) {
  with_game(() => {
    set_clear_time(15ms)
    for id in [71, 72] { start_thread(id) }
    recorder = start_command("record {named.id} -o run -w 10ms -w 30ms")
    wait(200ms)
    expect run_command("record {named_again.id} -o other")
      == refusal("process {named_again.id} is already being recorded")
    for (thread, pause_ms) in exits {
      end_thread(thread.id)
      wait(Duration.from_ms(pause_ms))
    }

    earlier = recorded_events().size
    wait(300ms)
    if Thread.all.all(thread => exits.any(exit => exit.0 == thread)) {
      expect recorder.wait_for_exit(1s) == 0 and recorder.stderr().contains("the game has ended")
    } else {
      expect recorded_events()[earlier..].any(event => event is :reading(_))
      finish(recorder)
    }

    for event in recorded_events() {
      if event is :reading(reading) { expect reading.memory.total.touched == 1024 * 1024 }
    }
  })
}

test "a list that the game's exit cuts short or takes away isn't a window" {
  with_game(() => {
    recorder = start_recording()
    wait(500ms)

    // The game ends during the read, or during the check just before it.
    scenarios.set_disk_fault(:stalled("/proc/7/{each("smaps", "stat")}"))
    wait(1s)
    write_file("/proc/7/smaps", mapping("1000", "[heap]", 4096, 0))
    end_game(each(GameEnd.all))
    scenarios.set_disk_fault(:ok)
    expect recorder.wait_for_exit(2s) == 0 and recorder.stderr().contains("the game has ended")
    expect recorded_events() == [:clear, :end]
  })
}

test "a clear is done again if its thread exits meanwhile, whatever dd says" {
  with_game(() => {
    start_thread(71)
    recorder = start_recording()
    wait(1.5s)
    set_clear_time(1s, exit_code: each(0, 1))
    wait(2s)
    end_thread(7)
    set_clear_time(0s)
    wait(1s)
    finish(recorder)
    expect Exec.calls.last_items(2).map(call => call[3])
      == ["of=/proc/7/clear_refs", "of=/proc/7/task/71/clear_refs"]
  })
}

test "a game that ends during the very first clear leaves no recording" {
  with_game(() => {
    set_clear_time(1s, exit_code: 1)
    recorder = start_recording()
    wait(500ms)
    end_game(each(GameEnd.all))
    expect recorder.wait_for_exit(1s) == 2 and read_file("run") is none
    expect recorder.stderr() == "touched: process 7 isn't running, or has no memory to measure\n"
  })
}

test "a running game whose flags can't be read or understood is an error, and not an ending" {
  with_game(() => {
    recorder = start_recording()
    wait(1.5s)
    if each(true, false) { remove_file("/proc/7/smaps") } else { set_touched(4097) }
    expect recorder.wait_for_exit(2s) == 2
    expect recorded() == "clear@0 read1000@10"
  })
}

test "a second recorder is refused before it clears the first one's flags" {
  with_game(() => {
    recorder = start_recording()
    wait(500ms)
    clears = Exec.calls.size
    expect run_command("record 7 -o other") == refusal("process 7 is already being recorded")
    expect Exec.calls.size == clears and read_file("other") is none
    finish(recorder)
  })
}

test "if the flags can't be cleared, no window is recorded" {
  with_game(() => {
    recorder = start_recording()
    wait(1.5s)
    Exec.register("dd", Script { code: 1, steps: [:read_to_end, :stderr("dd: denied\n")] })
    expect recorder.wait_for_exit(2s) == 2
    expect recorded() == "clear@0 read1000@10 read3000@30 clear@30"
    expect run_command("record 7 -o other")
      == refusal("can't clear the page flags of process 7: dd: denied")
    expect read_file("other") is none
  })
}

test "record refuses a missing process, an existing file and a bad length" {
  with_game(() => {
    write_file("run", "precious")
    expect run_command("record 8 -o other")
      == refusal("process 8 isn't running, or has no memory to measure")
    expect run_command("record 7 -o run") == refusal("run: it already exists")
    expect read_file("run") == "precious"
    expect run_command("record 7 -o other -w {each("0s", "1.5ms")}").exit_code == 2
  })
}

test "report exits with 1 just when a scene is over the budget" {
  with_game(() => {
    recorder = start_recording()
    wait(1.5s)
    finish(recorder)
    expect run_command("report run --budget 1M").exit_code == 3
    over = run_command("report run --budget 1048575 --json")
    expect over.exit_code == 1
    expect json.parse(over.stdout).at("scenes").item(0).at("verdict").text() == "over_budget"
  })
}

const mib = 1 << 20

// A sweep of one window for each amount, in a game with a heap of 64 MiB and an unused movie.
fn sweeps(heap_mib: [Int]) -> List<What> {
  var events = List<What>()
  for touched in heap_mib {
    reading = window(1000, [("[heap]", 64 * mib, touched * mib), ("/game/movies.pak", 32 * mib, 0)])
    events += [:clear, :reading(reading)]
  }

  events
}

fn visit(scene: Str, heap_mib: [Int]) -> List<What> {
  [What.mark(Mark { scene })] + sweeps(heap_mib)
}

// These events all happen at one time.
fn lines_at(at_ms: Int, events: [What]) -> Text {
  events.map(what => json.encode(Event { at_ms, what }) + "\n").join("")
}

// Only windows take time, and each begins at its sweep's clear.
fn lines_from(start_ms: Int, events: [What]) -> Text {
  var text = "", at_ms = start_ms, cleared_ms = start_ms
  for what in events {
    if what is :clear { cleared_ms = at_ms }
    if what is :reading(reading) { at_ms = cleared_ms + reading.window_ms }
    text += lines_at(at_ms, [what])
  }

  text
}

fn recording_of(events: [What], first_scene: Str = "menu", windows_ms: Lengths = [1000]) -> Text {
  header = Header { program: "game", pid: 7, windows_ms, first_scene }
  json.encode(header) + "\n" + lines_from(0, events)
}

fn report_on(contents: Str, options: Str = "") -> CommandResult {
  write_file("run", contents)
  run_command("report run --budget 40M {options}")
}

fn expected_report(name: Str) -> Text {
  file = expected_reports.first_where(file => file.0 == name) else panic("there's no such report")
  file.1.utf8_lossy()
}

fn error_lines(messages: [Text]) -> Text { messages.map(line => "touched: {line}\n").join("") }

fn not_judged(report_name: Str, reasons: [Text]) -> CommandResult {
  CommandResult { exit_code: 3, stdout: expected_report(report_name), stderr: error_lines(reasons) }
}

test "a recording with an undersampled scene doesn't pass" {
  with_game(() => {
    played = recording_of(sweeps([4, 40, 5]) + visit("boss", [30, 30]) + [:end])
    expect report_on(played) == not_judged("short-boss.txt", ["undersampled: boss"])
  })
}

test "a zero byte doesn't get an over-budget recording passed" {
  with_game(() => {
    played = recording_of(sweeps([4, 40, 5]) + visit("boss", [60, 60, 60]) + [:end])
    expect report_on(played).exit_code == 1
    expect report_on(played.replace("mark", "m\u{0}rk"), "--json")
      == not_judged("zero-byte.json", ["the recording was cut short"])
  })
}

test "a recording with no windows doesn't pass" {
  with_game(() => {
    expect report_on(recording_of([:end]), "--json")
      == not_judged("no-windows.json", ["undersampled: menu", "no scene was judged"])
    expect report_on(recording_of([:end]), "--json --allow-short menu")
      == not_judged("no-windows.json", ["no scene was judged"])
  })
}

test "short scenes can be excused, and so can one that wasn't played" {
  with_game(() => {
    events = sweeps([4, 40, 5]) + visit("loading", [9]) + visit("cave", [20, 21, 22])
    played = recording_of(events + visit("credits", []) + [:end])
    expect report_on(played, "--allow-short loading --allow-short credits --allow-short pause")
      == CommandResult { exit_code: 0, stdout: expected_report("excused.txt") }
  })
}

test "only the scene of exactly that name is excused" {
  with_game(() => {
    events = sweeps([4, 40, 5]) + visit("loading", [9]) + visit("loading2", [9]) + [:end]
    expect report_on(recording_of(events), "--json --allow-short loading")
      == not_judged("similar-name.json", ["undersampled: loading2"])
  })
}

test "excused scenes don't pass by having enough windows between them" {
  with_game(() => {
    played = recording_of(sweeps([4, 4]) + visit("loading", [9, 9]) + [:end])
    expect report_on(played, "--json --allow-short menu --allow-short loading")
      == not_judged("all-short.json", ["no scene was judged"])
  })
}

test "an excused scene can be over the budget, even in a recording that was cut short" {
  with_game(() => {
    played = recording_of(sweeps([4, 40, 5]) + visit("loading", [41]))
    expect report_on(played, "--json --allow-short loading")
      == CommandResult { exit_code: 1, stdout: expected_report("short-and-over.json") }
  })
}

test "an undersampled scene is named in full, and escaped as in the report" {
  long_name = "cave".repeat(500)
  (name, shown) = each(
    ("dark cave", "dark cave"),
    ("a\nb\u{1b}[31m\u{10fee8}", `a\x0ab\x1b[31m\x{e8}`),
    (`{"a`, `\x7b"a`),
    (long_name[..], long_name[..]),
  )
  with_game(() => {
    outcome = report_on(recording_of(sweeps([4, 4, 4]) + visit(name, []) + [:end]))
    expect outcome.stderr == "touched: undersampled: {shown}\n"
    expect outcome.stdout.contains("\n== {shown}: undersampled ==\n")
  })
}

type Place = menu | loading | loading2
type WindowCount = Int where 0 <= it <= 4
type Visits = List<(Place, WindowCount)> where it.size <= 4

test "the exit code and the reasons for it match a model" (
  visits: Visits,
  over_in: Place?,
  excused: List<Place>,
  is_complete: Bool,
) {
  var events = List<What>(), windows = Map.of_pairs([(Place.menu, 0)])
  for (place, count) in visits {
    events += visit(place.name, List.filled(count, if over_in == place { 41 } else { 40 }))
    windows.get_or_insert(place, 0) += count
  }

  var reasons = List<Text>()
  if is_complete { events.push(:end) } else { reasons.push("the recording was cut short") }
  for place, count in windows {
    if count < 3 and not excused.has(place) { reasons.push("undersampled: {place.name}") }
  }

  if windows.all((_, count) => count < 3) { reasons.push("no scene was judged") }
  is_over = windows.any((place, count) => over_in == place and count > 0)
  with_game(() => {
    options = excused.map(place => "--allow-short {place.name}").join(" ")
    outcome = report_on(recording_of(events), options)
    expect outcome.exit_code == if is_over { 1 } else if reasons.is_empty() { 0 } else { 3 }
    expect outcome.stderr == if is_over { "" } else { error_lines(reasons) }
  })
}

// The recording is written out too, since a later release has to read today's recordings.
test "the JSON report has every member, with null for what no valid window measured" {
  with_game(() => {
    write_file("run", sample_recording)
    found = run_command("report run -b 500 --min-windows 1 --top 1 --json")
    expect found
      == CommandResult { exit_code: 1, stdout: sample_report.words().list().join("") + "\n" }
  })
}

test "files whose names differ only in bytes that aren't UTF-8 are told apart" {
  with_game(() => {
    text = mapping("1000", "/game/Y.pak", 8, 8) + mapping("2000", "/game/Z.pak", 2048, 0)
    write_file("/proc/7/smaps", text.bytes.replace("Y", [0x90]).replace("Z", [0x8a]))
    recorder = start_recording()
    wait(3.5s)
    finish(recorder)
    report = run_command("report run -b 1M --min-windows 1").stdout
    expect report.contains("Files cold throughout:\n  2.0 MiB  /game/\\x\{8a}.pak\n")
    expect report.contains("8.0 KiB  /game/\\x\{90}.pak\n")
  })
}

test "scenes whose names differ only in bytes that aren't UTF-8 are told apart" {
  with_game(() => {
    recorder = start_command("record 7 -o run -w 1s", piped_input: [0xe8, 10, 0xe9, 10])
    expect recorder.wait_for_exit(1s) == 0
    expect verdicts().size == 3
    report = run_command("report run -b 1M").stdout
    expect report.contains(each(`== \x{e8}: `, `== \x{e9}: `, "\n\\x\{e8}  ", "\n\\x\{e9}  "))
  })
}

test "a list shows 15 regions, unless --top says otherwise" {
  with_game(() => {
    write_file(
      "/proc/7/smaps",
      List.filled_by(20, n => mapping("{n}000", "/{n}.pak", 4, 4)).join(""),
    )
    recorder = start_recording()
    wait(1.5s)
    finish(recorder)
    expect run_command("report run -b 1M").stdout
      .ends_with("\n  20.0 KiB  20.0 KiB   -  5 more regions\n")
    expect run_command("report run -b 1M --top 2").stdout
      .ends_with("\n  72.0 KiB  72.0 KiB   -  18 more regions\n")
  })
}

test "a report that can't be printed is an error, and not a verdict" {
  with_game(() => {
    write_file("run", sample_recording)
    reporter = start_command("report run -b {each(500, 600)}", has_piped_output: true)
    reporter.close_output()
    expect reporter.wait_for_exit(1s) == 2 and reporter.stderr().contains("report is incomplete")
  })
}

test "a recording whose recorder was killed is reported as far as it goes" {
  with_game(() => {
    recorder = start_recording()
    wait(3.5s)
    recorder.signal(:kill)
    found = json.parse(run_command("report run -b 1M --min-windows 1 --json").stdout)
    expect not found.at("is_complete").bool()
    expect found.at("cold_files").item(0).at("name").text() == "/movie"
  })
}

test "report refuses a missing or damaged recording, and a bad budget" {
  with_game(() => {
    expect run_command("report run -b 1M") == refusal("run: no such file or folder")
    write_file("run", "")
    expect run_command("report run -b 1M") == refusal("run: line 1: it isn't a recording")
    write_file("run", concat([
      `{"program":"game","pid":7,"windows_ms":[100],"first_scene":"menu"}`,
      "\n",
      `{"at_ms":9,"what":{"type":"clear"}}`,
      "\n",
      `{"at_ms":8,"what":{"type":"end"}}`,
      "\n",
    ]))
    expect run_command("report run -b 1M")
      == refusal("run: line 3: its time is before the last event's")
    expect run_command("report run -b lots").stderr.contains("has to be a size")
  })
}

test "whatever fails while recording, what reached the disk can be reported" {
  with_game(() => {
    recorder = start_recording()
    wait(500ms)
    simulate(() => {
      wait(3s)
      recorder.type_text("cave\n")
      wait(4s)
      recorder.close_input()
      _ = recorder.wait_for_exit(1m)
    })

    scenarios.power_loss()
    expect run_command("report run -b 1M").exit_code == 3  // It's too short to pass.
  })
}

fn expected_plan(name: Str, exit_code: Int = 0, reasons: [Text] = []) -> CommandResult {
  file = expected_plans.first_where(file => file.0 == name) else panic("there's no such plan")
  CommandResult { exit_code, stdout: file.1.utf8_lossy(), stderr: error_lines(reasons) }
}

// Each is a name, the MiB loaded and the MiB touched.
type Regions = List<(Text, Int, Int)>

fn in_mib(regions: Regions, window_ms: Int = 1000) -> Reading {
  window(window_ms, regions.map(region => (region.0[..], region.1 * mib, region.2 * mib)))
}

fn steady(count: Size, regions: Regions) -> List<What> {
  var events = List<What>()
  for _ in 0..count { events += [:clear, :reading(in_mib(regions))] }
  events
}

fn enter(scene: Str) -> List<What> { visit(scene, []) }

fn two_length_sweeps(count: Size, short: Regions, long: Regions) -> List<What> {
  var events = List<What>()
  for _ in 0..count {
    events += [:clear, :reading(in_mib(short, 100)), :reading(in_mib(long))]
  }

  events
}

fn forest_touching(heap: Int, level: Int, music: Int) -> Regions {
  [
    ("[heap]", 64, heap),
    ("/game/movies.pak", 32, 0),
    ("/game/level.pak", 16, level),
    ("/game/music.pak", 8, music),
  ]
}

fn forest_sweeps() -> List<What> {
  two_length_sweeps(3, forest_touching(10, 2, 1), forest_touching(20, 6, 3))
}

test "a table ends with a row for any regions that it leaves out, and the JSON has none" {
  (options, name) = each(
    ("--top 1", "top-1.txt"),
    ("--top 3", "top-3.txt"),
    ("--top 4", "top-4.txt"),
    ("--top 9223372036854775807", "top-4.txt"),
    ("--top 1 --json", "top-1.json"),
  )
  with_game(() => {
    expect report_on(recording_of(forest_sweeps() + [:end], "forest", [100, 1000]), options)
      == CommandResult { exit_code: 0, stdout: expected_report(name) }
  })
}

test "the last row stays last when it's the largest, and isn't labelled cold" {
  files: Regions = [("/game/a.pak", 60, 0), ("/game/b.pak", 60, 0), ("/game/c.pak", 50, 0)]
  with_game(() => {
    expect report_on(recording_of(steady(3, files + [("[heap]", 64, 5)]) + [:end]), "--top 2")
      == CommandResult { exit_code: 0, stdout: expected_report("cold-rest.txt") }
  })
}

test "the last row goes by just its own scene's valid windows" {
  var brief = in_mib(forest_touching(30, 12, 0)[..3], 100)
  brief.memory.add("/game/music.pak", memory.Usage { loaded: 8 * mib, touched: mib / 2 })
  crossed = in_mib(forest_touching(40, 16, 8) + [("/game/end.pak", 4, 4)])
  loading = enter("loading") + [:clear, :reading(brief)]
  events = forest_sweeps() + loading + enter("credits") + [:reading(crossed), :end]
  with_game(() => {
    expect report_on(recording_of(events, "forest", [100, 1000]), "--top 2")
      == CommandResult { exit_code: 1, stdout: expected_report("short-rest.txt") }
  })
}

test "the last row has no amount for a length whose windows had none of its regions" {
  later: Regions = [("[heap]", 64, 20), ("/game/a.pak", 4, 4), ("/game/b.pak", 2, 1)]
  events = two_length_sweeps(3, [("[heap]", 64, 10)], later) + [:end]
  with_game(() => {
    expect report_on(recording_of(events, "cave", [100, 1000]), "--top 1")
      == CommandResult { exit_code: 0, stdout: expected_report("late-rest.txt") }
  })
}

test "the last row doesn't add up regions that were loaded and touched in different windows" {
  var events = List<What>()
  for name in ["a", "b", "c"] {
    events += steady(1, [("[heap]", 64, 5), ("/{name}.pak", 32, 30)])
  }

  with_game(() => {
    outcome = report_on(recording_of(events + [:end]), "--top 1")
    expect outcome.exit_code == 0
    expect outcome.stdout.ends_with("[heap]\n  32.0 MiB  30.0 MiB  3 more regions\n")
  })
}

test "a plan unloads the largest spare files, and stops once the scene fits" {
  movies: Regions = [("/game/movies.pak", 32, 0)]
  menu = steady(3, movies + [("[heap]", 48, 4), ("/game/ui.pak", 20, 2)])
  forest = steady(
    3,
    movies + [
      ("[heap]", 48, 30),
      ("/game/ui.pak", 20, 0),
      ("/game/hd.pak", 40, 0),
      ("/game/Intro.pak", 32, 0),
    ],
  )
  with_game(() => {
    write_file("run", recording_of(menu + enter("forest") + forest + [:end]))
    expect run_command("plan run --memory 100M") == expected_plan("fits.txt")
  })
}

test "different installs pool, and one tester's secret room stays loaded" {
  others: Regions = [("[heap]", 50, 20), ("/opt/game2/big.pak", 70, 0)]
  libm: Regions = [("/usr/lib/libm.so", 2, 0)]
  first = others + [("/opt/game/secret.pak", 64, 0), ("/opt/game/data/movies.pak", 32, 0)]
  second = others + [("/opt/qa/build/secret.pak", 64, 8), ("/opt/qa/build/data/movies.pak", 32, 0)]
  with_game(() => {
    events = steady(2, first + libm) + enter("shop") + steady(3, first)
    write_file("one", recording_of(events + [:end], "forest"))
    write_file("two", recording_of(enter("forest") + steady(1, second + libm) + [:end], "loading"))
    folders = "--root /opt/game --root /opt/qa/build/ --root /opt/qa"
    expect run_command("plan one two --memory 190M {folders} --allow-short loading")
      == expected_plan("two-installs.txt")
  })
}

test "a plan doesn't pass a recording that was cut short, or an undersampled scene" {
  light: Regions = [("[heap]", 40, 10)]
  boss = enter("boss") + steady(1, [("[heap]", 80, 10), ("/game/movies.pak", 32, 0)])
  with_game(() => {
    write_file("one", recording_of(steady(2, light) + boss + [:end]))
    write_file("two", recording_of(steady(1, light), "credits"))
    expect run_command("plan one two --memory 100M --min-windows 2 --allow-short credits")
      == expected_plan("cut-short.txt", 3, ["cut short: two", "undersampled: boss"])

    write_file("three", recording_of([], "credits"))
    expect run_command("plan two three --memory 100M --allow-short credits").stderr
      == error_lines(["cut short: two", "cut short: three", "no scene was judged"])
  })
}

test "a copy of a recording isn't a second tester" {
  with_game(() => {
    played =
      recording_of(steady(2, [("[heap]", 80, 10), ("/game/movies.pak", 32, 0)]) + [:end], "boss")
    for name in ["one", "copy"] { write_file("./{name}", played) }
    write_file("longer", played + " ")
    again = each("one", "copy")
    expect run_command("plan one longer {again} --memory 100M")
      == refusal("{again}: it has the same bytes as one")
  })
}

test "a recording has to show a file below a root, in a window of any kind" {
  installed: Regions = [("[heap]", 80, 10), ("/game/movies.pak", 32, 0)]
  elsewhere = steady(each(0, 1), [("[heap]", 80, 10), ("/game2/movies.pak", 32, 32)])
  discarded: List<What> = each(enter("cave") + [:reading(in_mib(installed))], [
    :last_reading(LastReading { memory: in_mib(installed).memory }),
  ])
  with_game(() => {
    write_file("one", recording_of(steady(3, installed) + [:end]))
    write_file("two", recording_of(elsewhere + [:end], "cave"))
    command = "plan one two --memory 100M --root /game"
    expect run_command(command) == refusal("two: it shows no file below any --root")
    write_file("two", recording_of(elsewhere + [:clear] + discarded + [:end], "cave"))
    expect run_command("{command} --allow-short cave").exit_code == 0
  })
}

test "a plan names every recording that's at fault" {
  with_game(() => {
    write_file("good", recording_of([], windows_ms: [100, 1000]))
    write_file("reordered", recording_of([], windows_ms: [1000, 100]))
    write_file("editor", recording_of([], windows_ms: [100, 1000]).replace("game", "edit"))
    write_file("slow", recording_of([]))
    write_file("damaged", recording_of([:end, :clear]))
    write_file("odd", recording_of([:clear, :reading(in_mib([], 5))]))
    expect run_command("plan missing good reordered editor slow damaged odd --memory 1G")
      == CommandResult {
        exit_code: 2,
        stderr: error_lines([
          "missing: no such file or folder",
          "editor: its program is edit, but that of good is game",
          "slow: its window lengths differ from those of good",
          "damaged: line 3: it comes after the recording's end",
          "odd: line 3: the header has no window of 5 ms",
        ]),
      }

    wrong = run_command(each("plan --memory 1G", "plan good", "plan good --memory 1G --root="))
    expect wrong.exit_code == 2 and wrong.stderr.contains("--help")
  })
}

test "a scene that's too big lists files to stream, and keeps those that a discarded window used" {
  both: Regions = [("/game/movies.pak", 32, 0), ("/game/hot.pak", 6, 6)]
  var cave = both + [("[heap]", 60, 50), ("/dev/shm/pool", 30, 0), ("/game/voices.pak", 128, 1)]
  for name in ["a", "b", "c"] { cave.push(("/game/{name}.pak", 8, 4)) }
  calm = cave + [("/game/boss.pak", 24, 0), ("/game/cave.pak", 40, 10)]
  busy = cave + [("/game/boss.pak", 24, 0), ("/game/cave.pak", 40, 25)]
  leaving = cave + [("/game/boss.pak", 24, 24), ("/game/cave.pak", 40, 10)]
  ending = both + [("[heap]", 60, 5)]
  at_stop = LastReading { memory: in_mib(ending + [("/game/outro.pak", 48, 1)]).memory }
  var on_gpu = in_mib(calm)
  on_gpu.memory.add_unmeasured(16 * mib)
  var events: List<What> = [:clear, :reading(on_gpu)]
  events += steady(1, busy)
    + steady(1, calm)
    + [:clear]
    + enter("ending")
    + [:reading(in_mib(leaving))]
  events += steady(3, ending + [("/game/outro.pak", 48, 0)])
    + [:clear, :last_reading(at_stop), :end]
  with_game(() => {
    write_file("run", recording_of(events, "cave"))
    expect run_command("plan run --memory 100M") == expected_plan("too-big.txt", 1)
  })
}

test "what unloading saves goes by each window, and not by the file's size" {
  windows: List<Regions> = [
    [("[heap]", 70, 10), ("/game/a.pak", 60, 0), ("/game/b.pak", 20, 0)],
    [("[heap]", 75, 10), ("/game/a.pak", 30, 0), ("/game/b.pak", 20, 0)],
    [("[heap]", 60, 10), ("/game/a.pak", 40, 0), ("/game/b.pak", 20, 0), ("/game/late.pak", 10, 0)],
  ]
  var events = List<What>()
  for regions in windows {
    events += [:clear, :reading(in_mib(regions, 100)), :reading(in_mib(regions))]
  }

  with_game(() => {
    write_file("run", recording_of(events + [:end], "city", [100, 1000]))
    expect run_command("plan run --memory 95M --json") == expected_plan("fullest-window.json")
  })
}

test "files of the same name count as one, and an excused scene can be too big" {
  menu = steady(3, [
    ("[heap]", 60, 10),
    ("/game/x.pak", 30, 0),
    ("/dlc/x.pak", 20, 0),
    ("/game/y.pak", 55, 0),
    ("/dlc/y.pak", 4, 1),
  ])
  loading = enter("loading") + steady(1, [("[heap]", 110, 101), ("/game/x.pak", 30, 0)])
  with_game(() => {
    write_file("run", recording_of(menu + loading + enter("credits") + [:end]))
    command = "plan run --root /game --root /dlc --allow-short loading --json"
    expect run_command("{command} --memory 100M") == expected_plan("same-name.json", 1)
  })
}

test "a short scene that's too big says so, before any note of unmeasured memory" {
  movies: Regions = [("/game/movies.pak", 32, 0)]
  menu = steady(3, movies + [("[heap]", 60, 10)])
  loading = enter("loading") + steady(1, movies + [("[heap]", 108, 101)])
  var on_gpu = in_mib(movies + [("[heap]", 120, 110)])
  on_gpu.memory.add_unmeasured(16 * mib)
  boss = enter("boss") + [:clear, :reading(on_gpu)]
  with_game(() => {
    write_file("run", recording_of(menu + loading + boss + [:end]))
    expect run_command("plan run --memory 100M --allow-short loading")
      == expected_plan("short-and-too-big.txt", 1)
  })
}

test "recordings give the same plan in any order" {
  cold: Regions = [("[heap]", 50, 9), ("/b", 30, 0), ("/a", 30, 0), ("/secret", 40, 0)]
  found: Regions = [("[heap]", 40, 9), ("/a", 35, 0), ("/b", 30, 0), ("/secret", 40, 1)]
  with_game(() => {
    // Each stops with a window open, which mustn't carry over into the next recording.
    write_file("1", recording_of(steady(2, cold) + [:clear], "cave"))
    write_file("2", recording_of(steady(1, cold) + enter("menu") + steady(3, cold), "cave"))
    write_file("3", recording_of([What.clear] + enter("menu") + [:reading(in_mib(found))], "cave"))
    order = each("1 3 2", "2 1 3", "2 3 1", "3 1 2", "3 2 1")
    outcome = run_command("plan {order} --memory 80M")
    expect outcome == run_command("plan 1 2 3 --memory 80M") and outcome.exit_code == 1
    expect outcome.stdout.contains("30.0 MiB  /b\n  stream  40.0 MiB  /secret\n\n== menu ==\n")
  })
}

test "a plan that can't be printed is an error, and not a verdict" {
  with_game(() => {
    write_file("run", sample_recording)
    planner = start_command("plan run --memory {each(1, 9999)}", has_piped_output: true)
    planner.close_output()
    expect planner.wait_for_exit(1s) == 2 and planner.stderr().contains("plan is incomplete")
  })
}

fn boss_touching(boss: Int, heap: Int = 10) -> Regions {
  [("[heap]", 64, heap), ("/game/boss.pak", 24, boss)]
}

fn boss_sweeps(count: Size, boss: Int = 0) -> List<What> {
  two_length_sweeps(count, boss_touching(boss), boss_touching(boss))
}

// A sweep as far as its window of 100ms.
fn half_sweep(regions: Regions = boss_touching(0)) -> List<What> {
  [:clear, :reading(in_mib(regions, 100))]
}

fn stop_at(at_ms: Int) -> Text {
  lines_at(at_ms, [:last_reading(LastReading { memory: in_mib(boss_touching(0)).memory }), :end])
}

test "a window that the game's exit left unread is shown, and changes nothing else" {
  played = recording_of(steady(3, boss_touching(0)) + [:clear], "cave") + lines_at(3700, [:end])
  with_game(() => {
    expect report_on(played)
      == CommandResult { exit_code: 0, stdout: expected_report("game-exited.txt") }
    expect run_command("plan run --memory 70M --json") == expected_plan("game-exited.json")
  })
}

test "a plan adds up the unread windows, and notes them after unmeasured memory" {
  var on_gpu = boss_sweeps(3)
  for edit event in on_gpu {
    if edit event is :reading(reading) { reading.memory.add_unmeasured(16 * mib) }
  }

  ann = recording_of(on_gpu + half_sweep(), "cave", [100, 1000])
    + lines_from(3400, enter("forest") + boss_sweeps(3, boss: 4) + half_sweep())
    + stop_at(6800)
  bo = recording_of(boss_sweeps(1) + half_sweep(), "cave", [100, 1000]) + lines_at(1700, [:end])
  with_game(() => {
    write_file("ann", ann)
    write_file("bo", bo)
    expect run_command("plan {each("ann bo", "bo ann")} --memory 70M")
      == expected_plan("unread.txt", 1)
  })
}

test "a discarded reading of any length, or a last one, leaves no window unread" {
  played = recording_of(boss_sweeps(3) + [:clear], "menu", [100, 1000])
    + lines_at(3050, enter("cave") + [:reading(in_mib(boss_touching(24), 100))])
    + lines_from(3050, boss_sweeps(3) + [:clear])
    + stop_at(6100)
  with_game(() => {
    expect report_on(played, "--json")
      == CommandResult { exit_code: 0, stdout: expected_report("all-read.json") }
  })
}

test "an unread window counts once, for the scene in which it began" {
  played = recording_of(boss_sweeps(3) + enter("loading") + [:clear], "menu", [100, 1000])
    + lines_at(3050, enter("door"))
    + lines_at(3060, enter("boss"))
    + lines_from(3100, half_sweep(boss_touching(24, heap: 30)))
    + lines_at(3900, [:end])
  with_game(() => {
    expect report_on(played)
      == CommandResult { exit_code: 1, stdout: expected_report("unread.txt") }
  })
}

test "the open window of a recording that was cut short isn't unread, though an earlier one is" {
  played = recording_of(boss_sweeps(3) + [:clear], "cave", [100, 1000])
    + lines_at(3050, enter("cave"))
    + lines_from(3100, half_sweep())
  with_game(() => {
    expect report_on(played, "--json")
      == not_judged("unread-and-cut-short.json", ["the recording was cut short"])
  })
}

type Step = mark(Place) | short_window | long_window
type Steps = List<Step> where it.size <= 3
type Close = cut_short | end | last_reading

// Each sweep is a clear and then its steps.
data Run { sweeps: List<Steps>, close: Close } where sweeps.size <= 4
type Runs = List<Run> where 1 <= it.size <= 3

fn Run.events(self) -> List<What> {
  var events = List<What>()
  for steps in @sweeps {
    events.push(:clear)
    for step in steps {
      events.push(match step {
        :mark(place) => :mark(Mark { scene: place.name })
        :short_window => :reading(in_mib([], 100))
        :long_window => :reading(in_mib([]))
      })
    }
  }

  if @close is :last_reading and not @sweeps.is_empty() {
    events.push(:last_reading(LastReading { memory: in_mib([]).memory }))
  }

  if @close is not :cut_short { events.push(:end) }
  events
}

// Lists the scene in which each unread window began.
fn Run.unread_scenes(self) -> List<Text> {
  var unread = List<Text>(), scene = Place.menu
  for at, steps in @sweeps {
    first_mark = steps.find_where(step => step is :mark(_)) else steps.size
    was_read = steps.has(:long_window) or steps[first_mark..].has(:short_window)
    if not was_read and (at < @sweeps.size - 1 or @close is :end) { unread.push(scene.name) }
    if steps.last_where(step => step is :mark(_)) is some(:mark(place)) { scene = place }
  }

  unread
}

fn expect_unread(command: Str, unread_scenes: [Text]) {
  found = json.parse(run_command("{command} --json").stdout)
  counts = found.at("scenes")
    .items()
    .map(scene => { (scene.at("name").text(), scene.at("unread_windows").int()) })

  expect counts.sum(((_, count)) => count) == unread_scenes.size
  for (name, count) in counts { expect count == unread_scenes.count(scene => scene == name) }
}

test "each window that's over was read, or is shown as unread in its own scene" (played: Runs) {
  with_game(() => {
    for at, run in played {
      // The recordings mustn't have the same bytes.
      write_file(
        "./{at}",
        recording_of([], "menu", [1000, 100]) + lines_at(at, enter("menu") + run.events()),
      )
      expect_unread("report {at} -b 1M", run.unread_scenes())
    }

    files = List.filled_by(played.size, at => "{at}").join(" ")
    expect_unread("plan {files} --memory 1M", played.flat_map(run => run.unread_scenes()))
  })
}
