// Follows a recording's events, and decides which windows are valid. That goes by the order of the
// events and not by their times, so two events in the same millisecond can't be confused.
import ./recording { Damaged, Millis }

// The stretch of play that one reading covers.
pub data Span {
  scene: Text,  // the scene in which the flags were cleared
  from: Millis,
  to: Millis,
  is_valid: Bool,
} where from <= to

type Sweep { scene: Text, from: Millis, is_crossed: Bool }

pub type Timeline {
  pub readonly scene: Text,
  pub readonly now: Millis = 0,
  sweep: Sweep? = none,
  marks: ProofOnly<List<Millis>> = proof_only([]),
  marks_at_clear: ProofOnly<List<Millis>> = proof_only([]),
  valid_spans: ProofOnly<List<(Millis, Millis)>> = proof_only([]),
}
  // No scene change ever falls inside a window that was called valid, even one that's marked later.
  claim every span in @valid_spans {
    span.1 <= @now and every mark in @marks { mark <= span.0 or span.1 <= mark }
  }
  claim every mark in @marks { mark <= @now }
  claim @marks_at_clear.size <= @marks.size
  claim if @sweep is some(sweep) {
    sweep.from <= @now and sweep.is_crossed == (@marks.size > @marks_at_clear.size)
  }
  claim if @sweep is some(sweep) and not sweep.is_crossed {
    sweep.scene == @scene and every mark in @marks { mark <= sweep.from }
  }

pub fn Timeline.new(first_scene: Str) -> Timeline { Timeline { scene: first_scene } }

pub spec fn Timeline.was_cleared(self) -> Bool { @sweep is not none }

pub spec fn Timeline.cleared_in(self) -> Text? { @sweep?.scene }

pub spec fn Timeline.has_changed_since_clear(self) -> Bool { @marks.size > @marks_at_clear.size }

pub fn Timeline.advance(edit self, to: Millis) {
  claim fails == (to < old @now)
  claim if succeeds { @now == to }

  if to < @now {
    fail Damaged { reason: "its time is before the last event's" }
  }

  @now = to
}

pub fn Timeline.mark(edit self, scene: Str) {
  claim @scene == scene and @marks == old @marks + [@now]
  claim @has_changed_since_clear()

  if edit @sweep is some(sweep) { sweep.is_crossed = true }
  @scene = scene
  @marks = proof_only(@marks + [@now])
}

pub fn Timeline.clear(edit self) {
  claim @was_cleared() and not @has_changed_since_clear()

  @sweep = Sweep { scene: @scene, from: @now, is_crossed: false }
  @marks_at_clear = proof_only(@marks)
}

fn Timeline.open_sweep(self) -> Sweep {
  @sweep else fail Damaged { reason: "the flags were read before they were cleared" }
}

// Returns the scene in which the open window began.
pub fn Timeline.scene_at_clear(self) -> Text { @open_sweep().scene }

// Returns the window that ends now.
pub fn Timeline.read(edit self) -> Span {
  claim fails == not @was_cleared()
  claim if succeeds { result.is_valid == not @has_changed_since_clear() }
  claim if succeeds and result.is_valid {
    result.scene == @scene and @valid_spans == old @valid_spans + [(result.from, result.to)]
  }

  sweep = @open_sweep()
  span = Span { scene: sweep.scene, from: sweep.from, to: @now, is_valid: not sweep.is_crossed }
  if span.is_valid {
    @valid_spans = proof_only(@valid_spans + [(span.from, span.to)])
  }

  span
}
