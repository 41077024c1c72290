// `record`: stopping it, and the last reading.
import json
import sim
import server/scenarios { read_file, run_command, start_command, wait }
import ../recording { Event }
import ./kernel { Delay, Trouble, cause, end_troubles, set_clear_time, set_touched, with_game }
import ./recordings { mib }
import ./tester {
  Pause, Stop, finish, record_for, recorded, recorded_events, start_recording, stop, timed_events,
  two_sweeps_ms,
}

with scenarios

test "a file that's first used just before the stop is cold, with a warning" {
  with_game(() => {
    recorder = start_command("record 7 -o run -w 1s")
    wait(3.4s)
    set_touched(1024, movie_kib: 2048)
    wait(300ms)
    stop(recorder, each(Stop.all))
    expect recorder.wait_for_exit(1s) == 0
    outcome = run_command("report run -b 1M")
    expect outcome.exit_code == 0
    expect outcome.stdout.contains("2.0 MiB  /movie  but touched in a discarded window\n")
    expect outcome.stdout.contains("/movie (cold, but touched in a discarded window)\n")
    expect outcome.stdout.contains("Valid windows cover 3.0s, with 1 discarded.")
  })
}

// The second sweep's flags are cleared from 50ms to 65ms, and read at 75ms and 95ms. Each reading
// is written 5ms later. The end of input lets a clear or a reading finish, and a signal doesn't.
// A stop in the very millisecond that a wait ends is still seen by that wait.
test "a touch before a stop at any moment gives a warning if a window is open, and nothing more" {
  run_as_written()  // Shorter tests try the same input damaged.
  with_game(() => {
    (stop_ms, how) = (each(50..100), each(Stop.all))
    is_open = if how is :end_of_input { 50 < stop_ms <= 95 } else { stop_ms > 65 }
    recorder = record_for(stop_ms)
    set_touched(4096, movie_kib: 2048)
    stop(recorder, how)
    expect recorder.wait_for_exit(1s) == 0

    outcome = run_command("report run -b 1M --min-windows 1 --json")
    found = json.parse(outcome.stdout)
    scene = found.at("scenes").item(0)
    for cold in [found.at("cold_files"), scene.at("cold")] {
      expect cold.json()
        == "[\{\"name\":\"/movie\",\"loaded\":{2 * mib},\"touched_in_discarded\":{is_open}}]"
    }

    expect scene.at("discarded_windows").int() == if is_open { 1 } else { 0 }
    expect outcome.exit_code == 0 and scene.at("touched").int() == mib
  })
}

test "the last window belongs to the scene in which it began" {
  with_game(() => {
    recorder = start_command("record 7 -o run -w 1s")
    wait(3.5s)
    set_touched(1024, movie_kib: 2048)
    recorder.type_text("credits")  // The end of the input finishes this mark.
    finish(recorder)
    found = json.parse(run_command("report run -b 1M --json").stdout)
    expect found.at("scenes").items().map(scene => scene.at("discarded_windows").int()) == [1, 0]
    expect found.at("scenes").item(0).at("cold").item(0).at("touched_in_discarded").bool()
  })
}

type NoReading = Trouble where it is not :slow_clear | :failed_clear

test "if the last reading can't be had, the recording still ends promptly and is complete" (
  trouble: NoReading,
  how: Stop,
) {
  with_game(() => {
    recorder = start_recording()
    wait(1.5s)
    cause(trouble)
    stop(recorder, how)
    expect recorder.wait_for_exit(if trouble is :stalled_read { 6s } else { 1s }) == 0
    expect recorder.stderr().contains("couldn't read the last window")
    expect recorded() == "clear@0 read1000@10 end@15"
  })
}

test "a last reading that overlaps or is slow is still taken, despite another stop, and isn't play" {
  with_game(() => {
    recorder = start_recording()
    wait(1.5s)
    cause(each(:overlap, :stalled_read))
    stop(recorder, each(Stop.all))
    wait(210ms)
    stop(recorder, each(:int, :term, :hup))
    wait(10ms)
    scenarios.set_disk_fault(:ok)
    set_touched(1024)
    expect recorder.wait_for_exit(1s) == 0
    expect recorded() == "clear@0 read1000@10 last@15 end@15"
  })
}

test "a second Ctrl-C during a slow reading is ignored" {
  with_game(() => {
    recorder = start_recording()
    wait(500ms)
    cause(:stalled_read)
    wait(600ms)
    recorder.signal(:int)
    wait(210ms)
    recorder.signal(:int)
    wait(100ms)
    end_troubles()
    expect recorder.wait_for_exit(1s) == 0
    expect recorded_events() is [:clear, :last_reading(_), :end]
  })
}

table Gap   | time: Duration {
  instant   | 0ms
  brief     | 20ms
  impatient | 210ms
  long      | 40s
}

type Stops = List<(Stop, Gap)> where 1 <= it.size <= 4

test "any stops, however far apart and whatever they interrupt, leave a complete recording" (
  delay: Delay?,
  has_slow_disk: Bool,
  has_mark: Bool,
  first_ms: Pause,
  stops: Stops,
) {
  with_game(() => {
    recorder = record_for(0)
    if has_slow_disk { scenarios.set_disk_fault(:stalled("run"), optional: true) }
    if delay is some(trouble) { cause(trouble, optional: true) }
    wait(Duration.from_ms(first_ms))
    if has_mark { recorder.type_text("cave\n") }
    for (how, gap) in stops {
      stop(recorder, how)
      wait(gap.time)
    }

    end_troubles()
    wait(1s)  // After a long stall, the fake disk takes up to this long to go on.
    expect recorder.wait_for_exit(1s) == 0
    expect recorded_events().last() == :end
    expect json.parse(run_command("report run -b 1M --json").stdout).at("is_complete").bool()
  })
}

test "a stop that comes as soon as the recording exists leaves it complete" {
  with_game(() => {
    sim.set_max_delay(0ms)
    scenarios.set_disk_fault(:slow(1s))
    recorder = start_recording()
    while read_file("run") is none { wait(1ms) }
    stop(recorder, each(Stop.all))
    expect recorder.wait_for_exit(5s) == 0
    expect recorded_events().last() == :end
  })
}

// SIGTERM to the recorder's group reaches dd too, if that's just starting, and can end it first.
test "a signal that ends a clear before the recorder sees it still finishes the recording" {
  with_game(() => {
    recorder = record_for(40)
    set_clear_time(15ms, exit_code: 143)
    wait(26ms)
    recorder.signal(:term)
    expect recorder.wait_for_exit(1s) == 0
    expect recorded_events()[3..] == [:clear, :end]
  })
}

test "a stop leaves a complete recording, whatever fails in the clear or reading that it meets" {
  with_game(() => {
    sim.set_max_delay(0ms)
    recorder = start_recording()
    wait(2.99s)  // A reading is about to begin, and then a clear.
    trouble = each(Trouble.failed_clear, :unreadable, :malformed)
    cause(trouble)
    if trouble is not :failed_clear { scenarios.set_disk_fault(:stalled("/proc/7/stat")) }
    wait(500ms)
    stop(recorder, each(Stop.all))
    wait(100ms)
    scenarios.set_disk_fault(:ok)
    expect recorder.wait_for_exit(2s) == 0
    expect run_command("report run -b 1M").stdout.contains("(1 window unread)\n")
  })
}

test "a stop doesn't pass off a recording as complete if the disk lost a line of it" {
  with_game(() => {
    recorder = start_recording()
    wait(1.5s)
    scenarios.set_disk_fault(:full)
    recorder.type_text("cave\n")
    wait(20ms)
    scenarios.set_disk_fault(:ok)
    stop(recorder, each(Stop.all))
    expect recorder.wait_for_exit(1s) == 2 and recorder.stderr().contains("touched: run: ")
    expect run_command("report run -b 1M").stderr.contains("the recording was cut short")
  })
}

test "a signal finishes the recording, which then survives a power cut" {
  with_game(() => {
    recorder = start_recording()
    wait(1.5s)
    recorder.signal(each(:int, :term, :hup))
    expect recorder.wait_for_exit(1s) == 0
    scenarios.power_loss()
    expect recorded() == "clear@0 read1000@10 last@15 end@15"
  })
}

// After a signal the recorder can't see marks any more, so it can't vouch for the open window.
test "a signal at any moment ends the recording, and no valid window is written after it" {
  run_as_written()  // Shorter tests try the same input damaged.
  with_game(() => {
    signal_ms = each(0..two_sweeps_ms)
    recorder = record_for(signal_ms)
    recorder.signal(:int)
    expect recorder.wait_for_exit(1s) == 0
    events = timed_events()
    expect events.last() == Event { at_ms: signal_ms, what: :end }
    expect events.filter(event => event.what is :reading(_)).map(event => Int(event.at_ms))
      == [30, 50, 80, 100].filter(at_ms => at_ms <= signal_ms)
  })
}
