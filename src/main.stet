// touched record PID --out FILE
// touched report FILE --budget SIZE
// touched plan FILE... --memory SIZE
import cli
import exec
import io
import json
import settings
import sockets
import system
import tasks
import ./doubt { Doubt }
import ./evidence { exceeds }
import ./findings { Findings }
import ./game { Game, Pid }
import ./history
import ./itemized { ItemizedPlaytest }
import ./layout
import ./memory
import ./playtest { Playtest }
import ./promises
import ./recorder
import ./recording { Lengths }
import ./roots { Roots }
import ./runs
import ./sampling { MinWindows }
import ./smaps
import ./text_plan
import ./text_report

// Measures how much of a running game's memory each scene really uses.
type Command =
  // measure a game, and take each line of input as a new scene's name
  | record(pid: Pid, RecordOptions)
  // judge a recording: exit with 1 if over budget, 3 if unsure
  | report(file: cli.File, ReportOptions)
  | plan(files: Files, PlanOptions)  // say what to unload: exit with 1 if too big, 3 if unsure

data RecordOptions {
  out: cli.File,          // the recording to make, which mustn't exist yet
  windows: List<Window>,  // a window length, once for each (default: 100ms 300ms 1s 3s 10s)
  scene: Text = "start",  // the scene that the game is in now
}

data ReportOptions {
  budget: MemorySize,           // the most memory that a scene may touch, such as 512M or 4.5G
  min_windows: MinWindows = 3,  // a scene with fewer of the longest windows is undersampled
  allow_short: List<Text>,      // a scene that may be undersampled, once for each
  top: Top = 15,                // how many regions to show in each list
  json: Bool,                   // print JSON, which has every region
}

data PlanOptions {
  memory: MemorySize,           // the most memory that a scene may have loaded, such as 4.5G
  roots: List<Root>,            // list only files below this folder, once for each install
  min_windows: MinWindows = 3,  // a scene with fewer of the longest windows is undersampled
  allow_short: List<Text>,      // a scene that may be undersampled, once for each
  json: Bool,                   // print JSON
}

type Files = List<cli.File> where it.size > 0
type Root = Text where not it.is_empty(), "can't be empty"
type Top = Int where it >= 1
type MemorySize { bytes: memory.Amount }

MemorySize is Shown {
  fn text(self) -> Text { "{@bytes}" }
}

MemorySize is FromText {
  misfit = "has to be a size, such as 512M or 4.5G"

  fn read(text: Str) -> MemorySize? {
    MemorySize { bytes: try memory.Amount.of(try settings.SizeBase.binary.parse_size(text)) }
  }
}

type Window = Duration
  where it >= 1ms and it.micros() % 1000 == 0, "has to be a whole number of milliseconds, from 1ms"

Command is cli.Cli

RecordOptions is cli.Cli {
  out as "-o --out FILE", windows as "-w --window LENGTH", scene as "--scene NAME"
}

ReportOptions is cli.Cli {
  budget as "-b --budget SIZE", allow_short as "--allow-short NAME"
}

PlanOptions is cli.Cli {
  memory as "--memory SIZE", roots as "--root DIR", allow_short as "--allow-short NAME"
}

const default_windows_ms: Lengths = [100, 300, 1000, 3000, 10_000]

fn window_lengths(windows: [Window]) -> Lengths {
  if windows.is_empty() { return default_windows_ms }
  var lengths = windows.map(window => recording.Millis(window.ms())).sorted()
  lengths.dedup()
  lengths
}

fn report_error(message: Str) -> u8 { io.report(2, "touched: {system.unquoted_line(message)}") }

fn report_doubts(doubts: [Doubt]) -> u8 {
  // A log line would cut a long name short.
  for doubt in doubts { io.print_error("touched: {doubt.message()}") }
  if doubts.is_empty() { 0 } else { 3 }
}

fn describe(problem: game.Problem, pid: Pid) -> Text {
  match problem {
    :not_running => "process {pid} isn't running, or has no memory to measure"
    :already_recorded => "process {pid} is already being recorded"
    :not_cleared(reason) => "can't clear the page flags of process {pid}: {reason}"
  }
}

fn record(pid: Pid, out: Path, windows_ms: Lengths, scene: Str) -> u8 {
  ending = recorder.record(Game.attach(pid), out, windows_ms, scene) catch e {
    return report_error(match e {
      game.Problem(problem) => describe(problem, pid)
      io.Error(failure) => failure.unquoted()
      recording.NotWritten(lost) => lost.failure.unquoted()
      exec.RunError(failure) => "can't clear the page flags: {failure}"
      smaps.Malformed(failure) => "can't understand what the kernel reported: {failure.line}"
      memory.TooMuchMemory(_) => "the kernel reported more memory than a process can have"
    })
  }

  if ending is :game_ended { Log.line("the game has ended") }
  Log.line("saved {out.display()}")
  0
}

// A signal is an ordinary way to finish a recording, so it only cancels the work. With
// `sockets.until_signal`, a second Ctrl-C or the end of the grace period would kill the recorder.
fn cancel_at_signal(work: fn() -> u8) -> u8 {
  // This is never released, so that a late signal can't change the exit code. `caught` leaves out
  // those that were ignored at startup, as under nohup.
  :held(_, caught) = Signals.catch([:int, :term, :hup], mutes: true, ms: 0) else return work()
  sockets.receive_signals(caught, signals => tasks.cancel_when(work, () => { _ = signals.next() }))
}

fn print_report(output: Str, found: Findings, excused: [Text]) -> u8 {
  io.write_stdout(output) catch e {
    return report_error("the report is incomplete: {e.unquoted()}")
  }

  if found.is_over_budget() { return 1 }
  report_doubts(found.doubts(excused))
}

spec fn was_loaded(playtest: Playtest) -> Bool {
  (last Playtest.load returned loaded and identical(loaded, playtest))
    or (last ItemizedPlaytest.load returned itemized and identical(itemized.playtest, playtest))
}

fn report(file: cli.File, options: ReportOptions) -> u8 {
  claim before findings.judge(judged, budget, min_windows) {
    was_loaded(judged) and budget == options.budget.bytes and min_windows == options.min_windows
  }

  claim if Playtest.load failed _ or ItemizedPlaytest.load failed _ or io.write_stdout failed _ {
    result == 2
  } else {
    last findings.judge(judged, _, _) returned _
      and result
        == if exceeds(history.valid_windows(judged.timeline.events), options.budget.bytes) {
          1
        } else if promises.was_judged(judged.timeline, options.min_windows, options.allow_short) {
          0
        } else {
          3
        }
  }

  {
    if options.json {
      found = findings.judge(Playtest.load(file.path()), options.budget.bytes, options.min_windows)
      print_report(json.encode(found) + "\n", found, options.allow_short)
    } else {
      judged = ItemizedPlaytest.load(file.path()).judge(options.budget.bytes, options.min_windows)
      print_report(text_report.render(judged, options.top), judged.found, options.allow_short)
    }
  } catch e {
    report_error(match e {
      recording.BadLine(bad) => bad.message(file.text())
      io.Error(failure) => failure.unquoted()
    })
  }
}

fn plan(files: Files, options: PlanOptions) -> u8 {
  claim before runs.Pooled.plan(given, limit, min_windows) {
    last runs.load returned pooled
      and identical(given, pooled)
      and limit == options.memory.bytes
      and min_windows == options.min_windows
  }

  claim if runs.load failed _ { io.write_stdout never called }
  claim if runs.load failed _ or io.write_stdout failed _ {
    result == 2
  } else {
    last runs.load returned pooled
      and last runs.Pooled.plan returned planned
      and result
        == if planned.scenes.any(scene => scene.verdict is :too_big) {
          1
        } else if pooled.was_judged(planned, options.allow_short) {
          0
        } else {
          3
        }
  }

  pooled = runs.load(files, Roots.new(options.roots)) catch e {
    for message in e.messages { io.print_error("touched: {layout.safe(message)}") }
    return 2
  }

  planned = pooled.plan(options.memory.bytes, options.min_windows)
  output = if options.json { json.encode(planned) + "\n" } else { text_plan.render(planned) }
  io.write_stdout(output) catch e {
    return report_error("the plan is incomplete: {e.unquoted()}")
  }

  if planned.is_too_big() { return 1 }
  report_doubts(pooled.doubts(planned, options.allow_short))
}

fn main() -> u8 {
  claim every report(_, _) returned exit_code { result == exit_code }
  claim every plan(_, _) returned exit_code { result == exit_code }

  command = cli.read<Command>("touched") catch e { return cli.report(e) }
  match command {
    :record(pid, options) => cancel_at_signal(() => {
      record(pid, options.out.path(), window_lengths(options.windows), options.scene)
    })
    :report(file, options) => report(file, options)
    :plan(files, options) => plan(files, options)
  }
}
