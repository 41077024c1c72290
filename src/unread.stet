// Counts one recording's windows that were never read. A touch in one of those went unseen.
import ./history
import ./recording { Millis, What }

// A sweep that has had no discarded reading yet, and none of the longest length.
type OpenSweep { scene: Text, is_cut: Bool = false }

pub type UnreadWindows {
  pub readonly counts: Map<Text, Size> = Map(),  // for just the scenes that have any
  pub readonly longest_ms: Millis,
  scene: Text,
  open: OpenSweep? = none,
  pub readonly first_scene: ProofOnly<Text>,
  pub readonly events: ProofOnly<List<What>> = proof_only([]),
}
  claim @scene == history.scene_after(@first_scene, @events)
  claim (@open is not none) == history.awaits_reading(@events, @longest_ms)
  claim if @open is some(sweep) {
    sweep.scene == history.scene_at_clear(@first_scene, @events)
      and sweep.is_cut == history.has_mark_since_clear(@events)
  }

  // Each counts once, for the scene in which it began.
  claim every scene: Text {
    (@counts.get(scene) else 0)
      == history.unread_windows_in(@first_scene, @events, @longest_ms, scene)
  }

pub fn UnreadWindows.new(first_scene: Text, longest_ms: Millis) -> UnreadWindows {
  UnreadWindows { longest_ms, scene: first_scene, first_scene: proof_only(first_scene) }
}

pub fn UnreadWindows.add(edit self, what: What) {
  claim identical(@events, old @events + [what])
  claim @first_scene == old @first_scene and @longest_ms == old @longest_ms

  if what is :clear | :end and @open is some(sweep) { @counts.get_or_insert(sweep.scene, 0) += 1 }
  match what {
    :mark(mark) => {
      @scene = mark.scene
      if edit @open is some(sweep) { sweep.is_cut = true }
    }
    :clear => @open = OpenSweep { scene: @scene }
    :reading(window) => if window.window_ms == @longest_ms or @open?.is_cut == true { @open = none }
    :last_reading(_) => @open = none
    :end => {}
  }

  @events = proof_only(@events + [what])
}
