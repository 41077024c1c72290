// Plays the tester, who starts and stops the recorder, and reads back what it wrote.
import json
import sim
import server/scenarios { HostProcess, read_file, run_command, start_command, wait }
import ../recording { Event, What }
import ./kernel { set_clear_time }

with scenarios

pub fn start_recording() -> HostProcess { start_command("record 7 -o run -w 3s -w 1s -w 3s") }

pub const short_sweeps = "record 7 -o run -w 10ms -w 30ms --scene menu"
pub const two_sweeps_ms = 110

// Only clears and waits take time here, so a sweep takes exactly 50ms.
pub fn record_for(elapsed_ms: Int) -> HostProcess {
  sim.set_max_delay(0ms)
  set_clear_time(15ms)
  recorder = start_command(short_sweeps)
  while not recorder.stderr().contains("recording") { wait(1ms) }
  wait(Duration.from_ms(elapsed_ms))
  recorder
}

pub fn finish(recorder: HostProcess) {
  recorder.close_input()
  expect recorder.wait_for_exit(1s) == 0
}

pub type Stop = end_of_input | int | term | hup

pub fn stop(recorder: HostProcess, how: Stop) {
  match how {
    :end_of_input => recorder.close_input()
    :int => recorder.signal(:int)
    :term => recorder.signal(:term)
    :hup => recorder.signal(:hup)
  }
}

pub type Pause = Int where 0 <= it <= 70

pub fn timed_events() -> List<Event> {
  lines = (read_file("run") else panic("there's no recording")).lines()
  lines[1..].map(line => json.decode<Event>(line))
}

pub fn recorded_events() -> List<What> { timed_events().map(event => event.what) }

// Lists the recording's events, each with its time in tenths of a second.
pub fn recorded() -> Text {
  timed_events()
    .map(event => {
      what = match event.what {
        :mark(mark) => "<{mark.scene}>"
        :clear => "clear"
        :reading(reading) => "read{reading.window_ms}"
        :last_reading(_) => "last"
        :end => "end"
      }

      "{what}@{(event.at_ms + 50) / 100}"
    })
    .join(" ")
}

// Lists each scene of the recording with its verdict.
pub fn verdicts() -> List<Text> {
  found = json.parse(run_command("report run -b 1M --json").stdout)
  found.at("scenes").items().map(scene => "{scene.at("name").text()} {scene.at("verdict").text()}")
}
