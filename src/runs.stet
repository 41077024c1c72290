// Reads the testers' recordings into one pool, and refuses those that don't belong together.
import cli
import io
import ./doubt { Doubt }
import ./memory { Amount }
import ./plan { Plan }
import ./pool { Pool, played }
import ./recording { BadLine, Event, Header, What }
import ./roots { Roots, unlisted }
import ./sampling { MinWindows, Sampling }

pub data Run {
  file: Text,
  header: Header,
  is_complete: Bool,
  unread: Map<Text, Size>,
  shows_a_file: Bool,
  digest: [u8; 32],
}

pub data Pooled { runs: List<Run>, pool: Pool } where not runs.is_empty()

// There's a message for each recording that's at fault.
pub data Refused { messages: List<Text> }

fn shows_a_file(what: What) -> Bool {
  match what {
    :reading(window) => window.memory.regions.any((name, _) => name != unlisted)
    :last_reading(last) => last.memory.regions.any((name, _) => name != unlisted)
    :mark(_) | :clear | :end => false
  }
}

fn add_run(edit pool: Pool, path: Path, file: Str, roots: Roots) -> Run {
  // The pool gets one more recording, with the file's header and each of its events, renamed.
  claim before Pool.begin(_, begun) {
    last recording.Reader.header returned header and begun == header
  }

  claim before Pool.add(_, _, added) {
    last recording.Reader.next_event returned some(event)
      and last Roots.rename(_, original) returned renamed
      and identical(original, event.what)
      and identical(added.what, renamed)
      and added.at_ms == event.at_ms
  }

  claim if succeeds {
    last recording.Reader.next_event returned none
      and pool.recordings.last() is some(last)
      and identical(pool.recordings, old pool.recordings + [last])
      and last.events.size + 1 == recording.Reader.next_event.calls.size
  }

  var reader = recording.Reader.open_hashed(path)
  var timeline = pool.begin(reader.header()), has_file = false
  while reader.next_event() is some(event) {
    invariant timeline.events.size == recording.Reader.next_event.calls.size

    what = roots.rename(event.what)
    has_file = has_file or shows_a_file(what)
    pool.add(edit timeline, Event { at_ms: event.at_ms, what }) catch damaged {
      fail reader.bad_line(damaged.reason)
    }
  }

  Run {
    file,
    header: timeline.header,
    is_complete: timeline.has_ended,
    unread: timeline.unread,
    shows_a_file: has_file,
    digest: reader.digest(),
  }
}

// Returns why it can't join the earlier runs, if it can't.
fn Run.fault(self, earlier: [Run], roots: Roots) -> Text? {
  if not roots.is_empty() and not @shows_a_file { return "it shows no file below any --root" }
  for other in earlier {
    if other.header.program != @header.program {
      return "its program is {@header.program}, but that of {other.file} is {other.header.program}"
    }

    if Set.of(other.header.windows_ms) != Set.of(@header.windows_ms) {
      return "its window lengths differ from those of {other.file}"
    }

    if other.digest == @digest { return "it has the same bytes as {other.file}" }
  }

  none
}

pub fn load(files: [cli.File], roots: Roots) -> Pooled {
  require not files.is_empty()

  var runs = List<Run>(), pool = Pool.new(), messages = List<Text>()
  for file in files {
    run = add_run(edit pool, file.path(), file.text(), roots) catch e {
      messages.push(match e {
        BadLine(bad) => bad.message(file.text())
        io.Error(failure) => failure.unquoted()
      })

      continue
    }

    if run.fault(runs, roots) is some(fault) {
      messages.push("{run.file}: {fault}")
    } else {
      runs.push(run)
    }
  }

  if not messages.is_empty() { fail Refused { messages } }
  Pooled { runs, pool }
}

fn add_counts(edit counts: Map<Text, Size>, more: Map<Text, Size>) {
  claim every name: Text {
    (counts.get(name) else 0) == ((old counts).get(name) else 0) + (more.get(name) else 0)
  }

  for name, count in more { counts.get_or_insert(name, 0) += count }
}

pub fn Pooled.plan(self, limit: Amount, min_windows: MinWindows) -> Plan {
  claim every scene in result.scenes {
    scene.unread_windows == @runs.sum(run => run.unread.get(scene.name) else 0)
  }

  header = @runs[0].header
  sampling = Sampling { longest_ms: header.longest_ms(), min_windows }
  is_complete = @runs.all(run => run.is_complete)
  var unread = Map<Text, Size>()
  for at, run in @runs {
    invariant every name: Text {
      (unread.get(name) else 0) == @runs[..at].sum(done => done.unread.get(name) else 0)
    }

    add_counts(edit unread, run.unread)
  }

  plan.make(@pool, header.program, is_complete, unread, limit, sampling)
}

// Whether enough was recorded for a pass, given that no scene is too big.
pub spec fn Pooled.was_judged(self, planned: Plan, excused: [Text]) -> Bool {
  (every run in @runs { run.is_complete })
    and (any scene in planned.scenes { not scene.is_undersampled })
    and every scene in planned.scenes { not scene.is_undersampled or excused.has(scene.name) }
}

pub fn Pooled.doubts(self, planned: Plan, excused: [Text]) -> List<Doubt> {
  claim result.is_empty() == @was_judged(planned, excused)

  cut_short = @runs.filter(run => not run.is_complete).map(run => Doubt.cut_short(run.file))
  scenes = planned.scenes.map(scene => (scene.name, scene.is_undersampled))
  cut_short + doubt.about_sampling(scenes, excused)
}
