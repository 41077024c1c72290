// Sorts a recording's windows into its scenes. Visits to a scene of the same name are pooled.
import ./history
import ./ledger { Ledger }
import ./memory { Amount, Snapshot }
import ./recording { Damaged, Event, Header, Millis, Reading, What }
import ./tally { Tally }
import ./timeline { Span, Timeline }
import ./unread { UnreadWindows }

pub type Scene {
  pub readonly tally: Tally = Tally.new(),
  pub readonly ledger: Ledger = Ledger.new(),  // empty unless the playtest has ledgers
  pub readonly visits: Size = 0,
  pub readonly played_ms: Millis = 0,
  pub readonly watched_ms: Millis = 0,  // the part of that which valid windows cover
  // the longest that a window of each length really took
  pub readonly lasted_ms: Map<Millis, Millis> = Map(),
  pub readonly unmeasured: Amount = 0,
  pub readonly discarded: Size = 0,  // windows that began here and were cut by a mark or the stop
  pub readonly touched_in_discarded: Set<Text> = Set(),
}
  claim every window in @tally.windows { window.memory.unmeasured <= @unmeasured }
  claim @unmeasured == 0 or any window in @tally.windows { window.memory.unmeasured == @unmeasured }

pub type Playtest {
  pub readonly header: Header,
  pub readonly has_ledgers: Bool,  // They grow with the recording, and only tables need them.
  pub readonly timeline: Timeline,
  pub readonly scenes: Map<Text, Scene> = Map(),
  pub readonly whole: Tally = Tally.new(),
  pub readonly unread: UnreadWindows,
  pub readonly has_ended: Bool = false,
  sweep_watched_ms: Millis = 0,  // how much play this sweep's valid windows cover
  pub readonly events: ProofOnly<List<What>> = proof_only([]),
}
  claim @timeline.scene == history.scene_after(@header.first_scene, @events)
  claim @timeline.has_changed_since_clear() == history.has_mark_since_clear(@events)
  claim @has_ended == history.is_complete(@events)

  // It has just the scenes that were played, and each has just its own valid windows.
  claim every name: Text {
    @scenes.has(name) == history.was_played(@header.first_scene, @events, name)
  }
  claim every name: Text {
    valid = history.valid_windows_in(@header.first_scene, @events, name)
    if @scenes.get(name) is some(scene) {
      identical(scene.tally.windows, valid)
    } else {
      valid.is_empty()
    }
  }
  claim identical(@whole.windows, history.valid_windows(@events))
  claim if @has_ledgers {
    every _, scene in @scenes { identical(scene.ledger.windows, scene.tally.windows) }
  }

  claim identical(@unread.events, @events) and @unread.first_scene == @header.first_scene
  claim @unread.longest_ms == @header.longest_ms()

spec fn Playtest.windows_of(self, name: Text) -> [Reading] {
  if @scenes.get(name) is some(scene) { scene.tally.windows } else { [] }
}

spec fn Playtest.has_windows_of(self, other: Playtest) -> Bool {
  identical(@whole.windows, other.whole.windows)
    and every name: Text { identical(@windows_of(name), other.windows_of(name)) }
}

// Whether it has all of `before`'s windows, and one more in that scene and in the whole.
spec fn Playtest.has_added(self, before: Playtest, scene: Text, window: Reading) -> Bool {
  identical(@whole.windows, before.whole.windows + [window])
    and identical(@windows_of(scene), before.windows_of(scene) + [window])
    and every name: Text {
      name == scene or identical(@windows_of(name), before.windows_of(name))
    }
}

pub fn Playtest.new(header: Header, has_ledgers: Bool = false) -> Playtest {
  claim result.has_ledgers == has_ledgers
  claim result.header == header and result.events.is_empty()
  claim result.timeline.scene == header.first_scene and result.timeline.now == 0
  claim not result.has_ended and not result.timeline.was_cleared()
  claim result.whole.windows.is_empty() and every name: Text { result.windows_of(name).is_empty() }

  var playtest = Playtest {
    header,
    has_ledgers,
    timeline: Timeline.new(header.first_scene),
    unread: UnreadWindows.new(header.first_scene, header.longest_ms()),
  }

  playtest.scenes[header.first_scene] = Scene { visits: 1 }
  playtest
}

fn Scene.keep(edit self, window: Reading, span: Span, newly_watched_ms: Millis) {
  @tally.add(window)
  @watched_ms += newly_watched_ms
  @lasted_ms[window.window_ms] = max(@lasted_ms.get(window.window_ms) else 0, span.to - span.from)
  @unmeasured = max(@unmeasured, window.memory.unmeasured)
}

// A discarded window counts toward no figure. But a file that's only used as scenes change, or just
// before the stop, would be called cold, so the report has to be able to warn of that.
fn Scene.discard(edit self, seen: Snapshot) {
  @discarded += 1
  for region, usage in seen.regions {
    if usage.touched > 0 { @touched_in_discarded.add(region) }
  }
}

fn Playtest.play_until(edit self, at_ms: Millis) {
  before = @timeline.now
  @timeline.advance(at_ms)
  @scenes[@timeline.scene].played_ms += at_ms - before
}

fn Playtest.end_window(edit self, window_ms: Millis) -> Span {
  if not @header.windows_ms.has(window_ms) {
    fail Damaged { reason: "the header has no window of {window_ms} ms" }
  }

  @timeline.read()
}

// Returns how much more play a valid window covers than the earlier ones of its sweep did. Only its
// length counts. The rest of its span went on clearing and reading, when a touch can be missed.
fn Playtest.watch(edit self, window_ms: Millis, span: Span) -> Millis {
  earlier = @sweep_watched_ms
  @sweep_watched_ms = max(earlier, min(window_ms, span.to - span.from))
  @sweep_watched_ms - earlier
}

pub fn Playtest.add(edit self, event: Event) {
  claim @header == old @header and @has_ledgers == old @has_ledgers
  claim if succeeds { identical(@events, old @events + [event.what]) }

  // It only refuses an event that no recorder writes.
  claim fails
    == (old @has_ended
      or event.at_ms < old @timeline.now
      or (event.what is :last_reading(_) and not (old @timeline).was_cleared())
      or (event.what is :reading(window)
        and not (@header.windows_ms.has(window.window_ms) and (old @timeline).was_cleared())))
  claim if succeeds {
    @has_ended == (event.what is :end)
      and @timeline.now == event.at_ms
      and @timeline.was_cleared() == (event.what is :clear or (old @timeline).was_cleared())
  }

  claim if succeeds {
    match event.what {
      :mark(mark) => @timeline.has_changed_since_clear() and @timeline.scene == mark.scene
      :clear => not @timeline.has_changed_since_clear() and @timeline.scene == old @timeline.scene
      :reading(_) | :last_reading(_) | :end => @timeline.scene == old @timeline.scene
        and @timeline.has_changed_since_clear() == (old @timeline).has_changed_since_clear()
    }
  }

  // A window counts once, toward the scene that's being played, unless it crossed a scene change.
  claim if succeeds {
    if event.what is :reading(window) and not @timeline.has_changed_since_clear() {
      @has_added(old self, @timeline.scene, window)
    } else {
      @has_windows_of(old self)
    }
  }

  if @has_ended {
    fail Damaged { reason: "it comes after the recording's end" }
  }

  @play_until(event.at_ms)
  match event.what {
    :mark(mark) => {
      @timeline.mark(mark.scene)
      @scenes.get_or_insert(mark.scene, Scene {}).visits += 1
    }
    :clear => {
      @timeline.clear()
      @sweep_watched_ms = 0
    }
    :reading(window) => {
      span = @end_window(window.window_ms)
      if span.is_valid {
        newly_watched_ms = @watch(window.window_ms, span)
        @scenes[span.scene].keep(window, span, newly_watched_ms)
        if @has_ledgers { @scenes[span.scene].ledger.add(window) }
        @whole.add(window)
      } else {
        @scenes[span.scene].discard(window.memory)
      }
    }
    :last_reading(last) => @scenes[@timeline.scene_at_clear()].discard(last.memory)
    :end => @has_ended = true
  }

  @unread.add(event.what)
  @events = proof_only(@events + [event.what])
}

pub data BadLine { line_number: Size, reason: Text }

pub fn BadLine.message(self, file: Str) -> Text { "{file}: line {@line_number}: {@reason}" }

pub fn Playtest.load(path: Path, has_ledgers: Bool = false) -> Playtest {
  // It's made of the file's header and all of its events, in order.
  claim before Playtest.add(_, event) {
    last recording.Reader.next_event returned some(next) and identical(next, event)
  }

  claim if succeeds {
    last recording.Reader.header returned header and result.header == header
  }

  claim if succeeds {
    last recording.Reader.next_event returned none
      and recording.Reader.next_event.calls.size == result.events.size + 1
  }

  var reader = recording.Reader.open(path)
  {
    var playtest = Playtest.new(reader.header(), has_ledgers)
    while reader.next_event() is some(event) {
      invariant recording.Reader.next_event.calls.size == playtest.events.size

      playtest.add(event)
    }

    playtest
  } catch Damaged(e) {
    fail BadLine { line_number: reader.line_number, reason: e.reason }
  }
}
