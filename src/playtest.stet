// Sorts a recording's windows into its scenes. Visits to a scene of the same name are pooled.
import ./history
import ./memory { Amount, Snapshot }
import ./recording { Event, Header, Millis, Reading }
import ./tally { Tally }
import ./timeline { Span, Step, Timeline }

pub type Scene {
  pub readonly tally: Tally = Tally.new(),
  pub readonly visits: Size = 0,
  pub readonly played_ms: Millis = 0,
  pub readonly watched_ms: Millis = 0,  // the part of that which valid windows cover
  // the longest that a window of each length really took
  pub readonly lasted_ms: Map<Millis, Millis> = Map(),
  pub readonly unmeasured: Amount = 0,
  pub readonly discarded: Size = 0,  // windows that began here and were cut by a mark or the stop
  pub readonly touched_in_discarded: Set<Text> = Set(),
}
  claim every window in @tally.windows { window.memory.unmeasured <= @unmeasured }
  claim @unmeasured == 0 or any window in @tally.windows { window.memory.unmeasured == @unmeasured }

pub type Playtest {
  pub readonly timeline: Timeline,
  pub readonly scenes: Map<Text, Scene> = Map(),
  pub readonly whole: Tally = Tally.new(),
  sweep_watched_ms: Millis = 0,  // how much play this sweep's valid windows cover
}
  // It has just the scenes that were played, and each has just its own valid windows.
  claim every name: Text {
    @scenes.has(name) == history.was_played(@timeline.header.first_scene, @timeline.events, name)
  }
  claim every name: Text {
    valid = history.valid_windows_in(@timeline.header.first_scene, @timeline.events, name)
    if @scenes.get(name) is some(scene) {
      identical(scene.tally.windows, valid)
    } else {
      valid.is_empty()
    }
  }
  claim identical(@whole.windows, history.valid_windows(@timeline.events))

pub fn Playtest.new(header: Header) -> Playtest {
  claim identical(result.timeline, Timeline.new(header))

  var playtest = Playtest { timeline: Timeline.new(header) }
  playtest.scenes[header.first_scene] = Scene { visits: 1 }
  playtest
}

fn Scene.keep(edit self, window: Reading, span: Span, newly_watched_ms: Millis) {
  @tally.add(window)
  @watched_ms += newly_watched_ms
  @lasted_ms[window.window_ms] = max(@lasted_ms.get(window.window_ms) else 0, span.to - span.from)
  @unmeasured = max(@unmeasured, window.memory.unmeasured)
}

// A discarded window counts toward no figure. But a file that's only used as scenes change, or just
// before the stop, would be called cold, so the report has to be able to warn of that.
fn Scene.discard(edit self, seen: Snapshot) {
  @discarded += 1
  for region, usage in seen.regions {
    if usage.touched > 0 { @touched_in_discarded.add(region) }
  }
}

pub fn Playtest.add(edit self, event: Event) -> Step {
  claim fails == not (old @timeline).allows(event)
  claim if fails { identical(@timeline, old @timeline) }
  claim if succeeds {
    @timeline.follows(old @timeline, event) and result.is_right(old @timeline, event.what)
  }

  // This comes first, since the time before a mark belongs to the scene that it leaves.
  if event.at_ms > @timeline.now {
    @scenes[@timeline.scene].played_ms += event.at_ms - @timeline.now
  }

  step = @timeline.add(event)
  match step {
    :entered(scene) => @scenes.get_or_insert(scene, Scene {}).visits += 1
    :cleared => @sweep_watched_ms = 0
    :valid(span, window) => {
      // Only a window's length is covered. The rest of its span went on clearing and reading, when
      // a touch can be missed.
      watched_ms = max(@sweep_watched_ms, min(window.window_ms, span.to - span.from))
      @scenes[span.scene].keep(window, span, newly_watched_ms: watched_ms - @sweep_watched_ms)
      @sweep_watched_ms = watched_ms
      @whole.add(window)
    }
    :discarded(span, seen) => @scenes[span.scene].discard(seen)
    :ended => {}
  }

  step
}

// Whether it has the header that was read, and as many events as the file has.
pub spec fn Playtest.has_whole_file(self) -> Bool {
  last recording.Reader.header returned header
    and @timeline.header == header
    and last recording.Reader.next_event returned none
    and recording.Reader.next_event.calls.size == @timeline.events.size + 1
}

pub fn Playtest.load(path: Path) -> Playtest {
  // It's made of the file's header and all of its events, in order.
  claim before Playtest.add(_, event) { recording.was_just_read(event) }
  claim if succeeds { result.has_whole_file() }

  var reader = recording.Reader.open(path)
  var playtest = Playtest.new(reader.header())
  while reader.next_event() is some(event) {
    invariant recording.Reader.next_event.calls.size == playtest.timeline.events.size

    _ = playtest.add(event) catch damaged { fail reader.bad_line(damaged.reason) }
  }

  playtest
}
