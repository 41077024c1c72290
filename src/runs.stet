// Reads the testers' recordings into one pool, and refuses those that don't belong together.
import cli
import io
import ./findings { Doubt }
import ./memory { Amount, Snapshot }
import ./plan { Plan }
import ./playtest { BadLine, Playtest }
import ./pool { Pool }
import ./recording { Damaged, Event, Header, Reading, What }
import ./roots { Roots, unlisted }
import ./tally { MinWindows, Sampling }

pub data Run {
  file: Text,
  header: Header,
  is_complete: Bool,
  // These are counted here, since in the pool the next run's clear would close this one's window.
  unread: Map<Text, Size>,
  shows_a_file: Bool,
  digest: [u8; 32],
}

pub data Pooled { runs: List<Run>, pool: Pool } where not runs.is_empty()

// There's a message for each recording that's at fault.
pub data Refused { messages: List<Text> }

fn shows_a_file(what: What) -> Bool {
  match what {
    :reading(window) => window.memory.regions.any((name, _) => name != unlisted)
    :last_reading(last) => last.memory.regions.any((name, _) => name != unlisted)
    :mark(_) | :clear | :end => false
  }
}

fn without_regions(event: Event) -> Event {
  :reading(window) = event.what else return event
  what = What.reading(Reading { window_ms: window.window_ms, memory: Snapshot.new() })
  Event { at_ms: event.at_ms, what }
}

fn add_run(edit pool: Pool, path: Path, file: Str, roots: Roots) -> Run {
  // The pool gets a mark of the first scene, and then each of the file's events, renamed.
  claim before Pool.add(_, what) {
    if recording.Reader.next_event called {
      last recording.Reader.next_event returned some(event)
        and last Roots.rename(_, original) returned renamed
        and identical(original, event.what)
        and identical(what, renamed)
    } else {
      last recording.Reader.header returned header
        and what is :mark(mark)
        and mark.scene == header.first_scene
    }
  }

  claim if succeeds {
    last recording.Reader.next_event returned none
      and pool.events.size == old pool.events.size + recording.Reader.next_event.calls.size
  }

  var reader = recording.Reader.open_hashed(path)
  {
    header = reader.header()
    var playtest = Playtest.new(header), has_file = false
    pool.add(:mark(recording.Mark { scene: header.first_scene }))
    while reader.next_event() is some(event) {
      invariant pool.events.size
        == old pool.events.size + 1 + recording.Reader.next_event.calls.size

      // This refuses just what `report` does. Tallying the regions too would double the time.
      playtest.add(without_regions(event))
      renamed = roots.rename(event.what)
      has_file = has_file or shows_a_file(renamed)
      pool.add(renamed)
    }

    Run {
      file,
      header,
      is_complete: playtest.has_ended,
      unread: playtest.unread.counts,
      shows_a_file: has_file,
      digest: reader.digest(),
    }
  } catch Damaged(e) {
    fail BadLine { line_number: reader.line_number, reason: e.reason }
  }
}

// Returns why it can't join the earlier runs, if it can't.
fn Run.fault(self, earlier: [Run], roots: Roots) -> Text? {
  if not roots.is_empty() and not @shows_a_file { return "it shows no file below any --root" }
  for other in earlier {
    if other.header.program != @header.program {
      return "its program is {@header.program}, but that of {other.file} is {other.header.program}"
    }

    if Set.of(other.header.windows_ms) != Set.of(@header.windows_ms) {
      return "its window lengths differ from those of {other.file}"
    }

    if other.digest == @digest { return "it has the same bytes as {other.file}" }
  }

  none
}

pub fn load(files: [cli.File], roots: Roots) -> Pooled {
  require not files.is_empty()

  var runs = List<Run>(), pool = Pool.new(), messages = List<Text>()
  for file in files {
    run = add_run(edit pool, file.path(), file.text(), roots) catch e {
      messages.push(match e {
        BadLine(bad) => bad.message(file.text())
        io.Error(failure) => failure.unquoted()
      })

      continue
    }

    if run.fault(runs, roots) is some(fault) {
      messages.push("{run.file}: {fault}")
    } else {
      runs.push(run)
    }
  }

  if not messages.is_empty() { fail Refused { messages } }
  Pooled { runs, pool }
}

fn add_counts(edit counts: Map<Text, Size>, more: Map<Text, Size>) {
  claim every name: Text {
    (counts.get(name) else 0) == ((old counts).get(name) else 0) + (more.get(name) else 0)
  }

  for name, count in more { counts.get_or_insert(name, 0) += count }
}

pub fn Pooled.plan(self, limit: Amount, min_windows: MinWindows) -> Plan {
  claim every scene in result.scenes {
    scene.unread_windows == @runs.sum(run => run.unread.get(scene.name) else 0)
  }

  header = @runs[0].header
  sampling = Sampling { longest_ms: header.longest_ms(), min_windows }
  is_complete = @runs.all(run => run.is_complete)
  var unread = Map<Text, Size>()
  for at, run in @runs {
    invariant every name: Text {
      (unread.get(name) else 0) == @runs[..at].sum(done => done.unread.get(name) else 0)
    }

    add_counts(edit unread, run.unread)
  }

  plan.make(@pool, header.program, is_complete, unread, limit, sampling)
}

// Whether enough was recorded for a pass, given that no scene is too big.
pub spec fn Pooled.was_judged(self, planned: Plan, excused: [Text]) -> Bool {
  (every run in @runs { run.is_complete })
    and (any scene in planned.scenes { not scene.is_undersampled })
    and every scene in planned.scenes { not scene.is_undersampled or excused.has(scene.name) }
}

pub fn Pooled.doubts(self, planned: Plan, excused: [Text]) -> List<Doubt> {
  claim result.is_empty() == @was_judged(planned, excused)

  cut_short = @runs.filter(run => not run.is_complete).map(run => Doubt.file_cut_short(run.file))
  scenes = planned.scenes.map(scene => (scene.name, scene.is_undersampled))
  cut_short + findings.sampling_doubts(scenes, excused)
}
