// `record`: following the game and its threads until it ends.
import sim
import server/scenarios { read_file, run_command, start_command, wait, write_file }
import ../samples { mapping }
import ./kernel {
  GameEnd, cause, end_game, end_thread, set_clear_time, set_touched, start_thread, with_game,
}
import ./outcomes { refusal }
import ./tester {
  Pause, finish, record_for, recorded, recorded_events, start_recording, timed_events,
  two_sweeps_ms,
}

with scenarios

test "a game that ends during a clear finishes the recording, though the clear fails" {
  with_game(() => {
    recorder = start_recording()
    wait(1.5s)
    cause(:failed_clear)
    wait(2s)
    end_game(each(GameEnd.all))
    expect recorder.wait_for_exit(1s) == 0 and recorder.stderr().contains("the game has ended")
    expect recorded() == "clear@0 read1000@10 read3000@30 clear@30 end@35"
  })
}

test "a game that ends at any moment isn't cleared or measured again" {
  run_as_written()  // Shorter tests try the same input damaged.
  with_game(() => {
    recorder = record_for(each(0..two_sweeps_ms))
    clears = Exec.calls.size
    set_touched(0)
    end_game(each(GameEnd.all))
    expect recorder.wait_for_exit(1s) == 0 and Exec.calls.size == clears
    events = recorded_events()
    expect events.last() == :end
    for event in events {
      if event is :reading(reading) { expect reading.memory.total.touched == 1024 * 1024 }
    }
  })
}

test "nothing is recorded of a game that's gone, exiting or replaced" {
  with_game(() => {
    recorder = start_recording()
    wait(1.5s)
    end_game(each(GameEnd.all))
    expect recorder.wait_for_exit(2s) == 0 and recorder.stderr().contains("the game has ended")
    expect recorded() == "clear@0 read1000@10 end@15"
  })
}

test "play ends when the game exits, and not when its window would have" {
  with_game(() => {
    recorder = start_command("record 7 -o run")
    wait(3.5s)
    end_game(each(GameEnd.all))
    expect recorder.wait_for_exit(500ms) == 0
    expect run_command("report run -b 1M").stdout.contains("Played for 3.5s in 1 visit.")
  })
}

type Tenths = Int where 0 <= it <= 60
type WindowTenths = List<Tenths> where 1 <= it.size <= 3

test "whatever the windows and the clears, the recording ends within half a second of the game" (
  windows: WindowTenths,
  clear_tenths: Tenths,
  played_tenths: Tenths,
  how: GameEnd,
) {
  with_game(() => {
    sim.set_max_delay(0ms)
    lengths = windows.map(tenths => "-w {50 + tenths * 100}ms").join(" ")
    recorder = start_command("record 7 -o run {lengths}")
    while not recorder.stderr().contains("recording") { wait(1ms) }
    set_clear_time(Duration.from_ms(clear_tenths * 100))
    played_ms = played_tenths * 100
    wait(Duration.from_ms(played_ms))
    end_game(how)
    expect recorder.wait_for_exit(500ms) == 0 and recorder.stderr().contains("the game has ended")
    expect timed_events().last() is some(last)
      and last.what is :end
      and played_ms <= last.at_ms <= played_ms + 500
  })
}

table Thread | id: Int {
  first      | 7
  second     | 71
  third      | 72
}

type Exits = List<(Thread, Pause)> where it.size <= 4

test "whichever thread is named, a game has one recorder, which goes on until its last thread ends" (
  named: Thread,
  named_again: Thread,
  exits: Exits,
) {
  with_game(() => {
    set_clear_time(15ms)
    for id in [71, 72] { start_thread(id) }
    recorder = start_command("record {named.id} -o run -w 10ms -w 30ms")
    wait(200ms)
    expect run_command("record {named_again.id} -o other")
      == refusal("process {named_again.id} is already being recorded")
    for (thread, pause_ms) in exits {
      end_thread(thread.id)
      wait(Duration.from_ms(pause_ms))
    }

    earlier = recorded_events().size
    wait(300ms)
    if Thread.all.all(thread => exits.any(exit => exit.0 == thread)) {
      expect recorder.wait_for_exit(1s) == 0 and recorder.stderr().contains("the game has ended")
    } else {
      expect recorded_events()[earlier..].any(event => event is :reading(_))
      finish(recorder)
    }

    for event in recorded_events() {
      if event is :reading(reading) { expect reading.memory.total.touched == 1024 * 1024 }
    }
  })
}

test "a list that the game's exit cuts short or takes away isn't a window" {
  with_game(() => {
    recorder = start_recording()
    wait(500ms)

    // The game ends during the read, or during the check just before it.
    scenarios.set_disk_fault(:stalled("/proc/7/{each("smaps", "stat")}"))
    wait(1s)
    write_file("/proc/7/smaps", mapping("1000", "[heap]", 4096, 0))
    end_game(each(GameEnd.all))
    scenarios.set_disk_fault(:ok)
    expect recorder.wait_for_exit(2s) == 0 and recorder.stderr().contains("the game has ended")
    expect recorded_events() == [:clear, :end]
  })
}

test "a clear is done again if its thread exits meanwhile, whatever dd says" {
  with_game(() => {
    start_thread(71)
    recorder = start_recording()
    wait(1.5s)
    set_clear_time(1s, exit_code: each(0, 1))
    wait(2s)
    end_thread(7)
    set_clear_time(0s)
    wait(1s)
    finish(recorder)
    expect Exec.calls.last_items(2).map(call => call[3])
      == ["of=/proc/7/clear_refs", "of=/proc/7/task/71/clear_refs"]
  })
}

test "a game that ends during the very first clear leaves no recording" {
  with_game(() => {
    cause(:failed_clear)
    recorder = start_recording()
    wait(500ms)
    end_game(each(GameEnd.all))
    expect recorder.wait_for_exit(1s) == 2 and read_file("run") is none
    expect recorder.stderr() == "touched: process 7 isn't running, or has no memory to measure\n"
  })
}

test "a second recorder is refused before it clears the first one's flags" {
  with_game(() => {
    recorder = start_recording()
    wait(500ms)
    clears = Exec.calls.size
    expect run_command("record 7 -o other") == refusal("process 7 is already being recorded")
    expect Exec.calls.size == clears and read_file("other") is none
    finish(recorder)
  })
}
