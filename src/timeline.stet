// Follows one recording's events, for a report or a plan. It alone decides which events are
// refused, which scene a window belongs to, and whether that's valid, discarded or unread. That
// goes by the order of the events and not by their times, so two in one millisecond can't be
// confused.
import ./history
import ./memory { Snapshot }
import ./recording { Event, Header, Millis, Reading, What }

// The stretch of play that one reading covers.
pub data Span {
  scene: Text,  // the scene in which the flags were cleared
  from: Millis,
  to: Millis,
} where from <= to

// No recorder would have written the event at that point.
pub data Damaged { reason: Text }

// What an event means for the scenes.
pub type Step =
  | entered(scene: Str)
  | cleared
  | valid(span: Span, window: read Reading)
  | discarded(span: Span, seen: read Snapshot)
  | ended

type Sweep {
  scene: Text,
  from: Millis,
  is_cut: Bool = false,         // a mark has come since its clear
  awaits_reading: Bool = true,  // it has had no discarded reading, and none of the longest length
}

pub type Timeline {
  pub readonly header: Header,
  pub readonly scene: Text,
  pub readonly now: Millis = 0,
  pub readonly has_ended: Bool = false,
  pub readonly unread: Map<Text, Size> = Map(),  // how many windows, for each scene that has any
  sweep: Sweep? = none,
  longest_ms: Millis,
  pub readonly events: ProofOnly<List<What>> = proof_only([]),
  marks: ProofOnly<List<Millis>> = proof_only([]),
  valid_spans: ProofOnly<List<(Millis, Millis)>> = proof_only([]),
}
  claim @longest_ms == @header.longest_ms()
  claim @scene == history.scene_after(@header.first_scene, @events)
  claim @has_ended == history.is_complete(@events)
  claim @sweep?.scene == history.scene_at_clear(@header.first_scene, @events)
  claim (@sweep?.awaits_reading else false) == history.awaits_reading(@events, @longest_ms)
  claim if @sweep is some(sweep) {
    sweep.from <= @now and sweep.is_cut == history.has_mark_since_clear(@events)
  }

  // Each unread window counts once, for the scene in which it began.
  claim every scene: Text {
    (@unread.get(scene) else 0)
      == history.unread_windows_in(@header.first_scene, @events, @longest_ms, scene)
  }

  // No scene change ever falls inside a window that was called valid, even one that's marked later.
  // The claims above go by order, and this goes by time.
  claim every span in @valid_spans {
    span.1 <= @now and every mark in @marks { mark <= span.0 or span.1 <= mark }
  }

  // These two are steps in the proof of that.
  claim every mark in @marks { mark <= @now }
  claim if @sweep is some(sweep) and not sweep.is_cut {
    sweep.scene == @scene and every mark in @marks { mark <= sweep.from }
  }

pub fn Timeline.new(header: Header) -> Timeline {
  claim result.header == header and result.events.is_empty() and result.now == 0

  Timeline { header, scene: header.first_scene, longest_ms: header.longest_ms() }
}

// Whether a recorder could write this event next.
pub spec fn Timeline.allows(self, event: Event) -> Bool {
  was_cleared = history.scene_at_clear(@header.first_scene, @events) is not none
  not history.is_complete(@events) and @now <= event.at_ms and match event.what {
    :reading(window) => was_cleared and @header.windows_ms.has(window.window_ms)
    :last_reading(_) => was_cleared
    :mark(_) | :clear | :end => true
  }
}

fn Timeline.refusal(self, event: Event) -> Text? {
  if @has_ended { return "it comes after the recording's end" }
  if event.at_ms < @now { return "its time is before the last event's" }
  if event.what is :reading(window) and not @header.windows_ms.has(window.window_ms) {
    return "the header has no window of {window.window_ms} ms"
  }

  if event.what is :reading(_) | :last_reading(_) and @sweep is none {
    return "the flags were read before they were cleared"
  }

  none
}

// Whether it's `before` with one more event.
pub spec fn Timeline.follows(self, before: Timeline, event: Event) -> Bool {
  @header == before.header
    and @now == event.at_ms
    and identical(@events, before.events + [event.what])
}

// Whether this is what `what` means, as the next event after `before`.
pub spec fn Step.is_right(self, before: Timeline, what: What) -> Bool {
  (first_scene, earlier) = (before.header.first_scene, before.events)
  began_in = history.scene_at_clear(first_scene, earlier)
  match what {
    :mark(mark) => self is :entered(scene) and scene == mark.scene
    :clear => self is :cleared
    :reading(window) => if history.has_mark_since_clear(earlier) {
      self is :discarded(span, seen) and span.scene == began_in and identical(seen, window.memory)
    } else {
      self is :valid(span, kept)
        and span.scene == began_in
        and span.scene == history.scene_after(first_scene, earlier)
        and identical(kept, window)
    }
    :last_reading(last) =>
      self is :discarded(span, seen) and span.scene == began_in and identical(seen, last.memory)
    :end => self is :ended
  }
}

pub fn Timeline.add(edit self, event: Event) -> Step {
  claim fails == not (old self).allows(event)
  claim if fails { identical(self, old self) }
  claim if succeeds {
    @follows(old self, event) and result.is_right(old self, event.what)
  }

  claim if succeeds {
    @marks == (if result is :entered(_) { old @marks + [@now] } else { old @marks })
      and if result is :valid(span, _) { @valid_spans == old @valid_spans + [(span.from, span.to)] }
  }

  if @refusal(event) is some(reason) { fail Damaged { reason } }
  @now = event.at_ms
  @events = proof_only(@events + [event.what])
  if event.what is :clear | :end and @sweep is some(sweep) and sweep.awaits_reading {
    @unread.get_or_insert(sweep.scene, 0) += 1
  }

  match event.what {
    :mark(mark) => {
      @scene = mark.scene
      if edit @sweep is some(sweep) { sweep.is_cut = true }
      @marks = proof_only(@marks + [@now])
      :entered(mark.scene)
    }
    :clear => {
      @sweep = Sweep { scene: @scene, from: @now }
      :cleared
    }
    :reading(window) => {
      edit sweep = @sweep else panic("a reading with no clear was refused")
      span = Span { scene: sweep.scene, from: sweep.from, to: @now }
      if sweep.is_cut or window.window_ms == @longest_ms { sweep.awaits_reading = false }
      if sweep.is_cut { return :discarded(span, window.memory) }
      @valid_spans = proof_only(@valid_spans + [(span.from, span.to)])
      :valid(span, window)
    }
    :last_reading(last) => {
      edit sweep = @sweep else panic("a reading with no clear was refused")
      sweep.awaits_reading = false
      :discarded(Span { scene: sweep.scene, from: sweep.from, to: @now }, last.memory)
    }
    :end => {
      @has_ended = true
      :ended
    }
  }
}
