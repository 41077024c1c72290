// What a report has to say, given the valid windows. Only claims use this.
import ./findings { ColdRegion, SceneFindings }
import ./history { valid_windows, valid_windows_in }
import ./memory { Amount }
import ./playtest { Playtest }
import ./recording { Millis, Reading }
import ./tally { Sampling, is_least_loaded, shows_untouched }

pub spec fn is_short(windows: [Reading], sampling: Sampling) -> Bool {
  windows.count(window => window.window_ms == sampling.longest_ms) < sampling.min_windows
}

pub spec fn exceeds(windows: [Reading], budget: Amount) -> Bool {
  any window in windows { window.memory.total.touched > budget }
}

// Each valid window belongs to a scene, so a recording is over the budget just when a scene is.
pub proof fn exceeds_in_a_scene(playtest: Playtest, count: Int, budget: Amount) {
  require 0 <= count <= playtest.events.size

  spec first_scene = playtest.header.first_scene
  spec events = playtest.events[..count]
  claim exceeds(valid_windows(events), budget) == any scene: Text {
    exceeds(valid_windows_in(first_scene, events, scene), budget)
  }

  if not events.is_empty() {
    earlier = events[..events.size - 1]
    exceeds_in_a_scene(playtest, count - 1, budget)
    current = history.scene_after(first_scene, earlier)
    is_over = events[events.size - 1] is :reading(window)
      and not history.has_mark_since_clear(earlier)
      and window.memory.total.touched > budget
    prove exceeds(valid_windows(events), budget)
      == (is_over or exceeds(valid_windows(earlier), budget))
    prove every scene: Text {
      exceeds(valid_windows_in(first_scene, events, scene), budget)
        == ((is_over and scene == current)
          or exceeds(valid_windows_in(first_scene, earlier, scene), budget))
    }

    prove if is_over {
      exceeds(valid_windows_in(first_scene, events, current), budget)
    }
  }
}

pub spec fn has_right_verdict(
  scene: SceneFindings,
  windows: [Reading],
  budget: Amount,
  sampling: Sampling,
) -> Bool {
  scene.is_undersampled == is_short(windows, sampling)
    and (scene.verdict is :over_budget) == exceeds(windows, budget)
    and (scene.verdict is :within_budget)
      == not (exceeds(windows, budget) or is_short(windows, sampling))
}

pub spec fn is_cold(windows: [Reading], sampling: Sampling, name: Text) -> Bool {
  not is_short(windows, sampling) and every window in windows { shows_untouched(window, name) }
}

pub spec fn lists(cold: [ColdRegion], name: Text) -> Bool {
  any region in cold { region.name == name }
}

// A region that was listed twice would count twice in the saving.
pub spec fn has_no_repeats(cold: [ColdRegion]) -> Bool {
  every i in 0..cold.size {
    every j in 0..cold.size { i == j or cold[i].name != cold[j].name }
  }
}

pub spec fn has_right_sizes(cold: [ColdRegion], windows: [Reading]) -> Bool {
  has_no_repeats(cold)
    and every region in cold { is_least_loaded(windows, region.name, region.loaded) }
}

pub spec fn has_right_cold(scene: SceneFindings, windows: [Reading], sampling: Sampling) -> Bool {
  has_right_sizes(scene.cold, windows)
    and every name: Text { lists(scene.cold, name) == is_cold(windows, sampling, name) }
}
