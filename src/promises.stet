// What a report has to say, given the valid windows. Only claims use this.
import ./curve { Sample }
import ./evidence { exceeds, is_cold, is_least_loaded, is_short }
import ./findings { ColdRegion, Region, SceneFindings }
import ./history { valid_windows, valid_windows_in }
import ./memory { Amount, Usage }
import ./recording { Millis, Reading }
import ./sampling { MinWindows, Sampling }
import ./tally { Tally }
import ./timeline { Timeline }

// Each valid window belongs to a scene, so a recording is over the budget just when a scene is.
pub proof fn exceeds_in_a_scene(timeline: Timeline, count: Int, budget: Amount) {
  require 0 <= count <= timeline.events.size

  spec first_scene = timeline.header.first_scene
  spec events = timeline.events[..count]
  claim exceeds(valid_windows(events), budget) == any scene: Text {
    exceeds(valid_windows_in(first_scene, events, scene), budget)
  }

  if not events.is_empty() {
    earlier = events[..events.size - 1]
    exceeds_in_a_scene(timeline, count - 1, budget)
    current = history.scene_after(first_scene, earlier)
    is_over = events[events.size - 1] is :reading(window)
      and not history.has_mark_since_clear(earlier)
      and window.memory.total.touched > budget
    prove exceeds(valid_windows(events), budget)
      == (is_over or exceeds(valid_windows(earlier), budget))
    prove every scene: Text {
      exceeds(valid_windows_in(first_scene, events, scene), budget)
        == ((is_over and scene == current)
          or exceeds(valid_windows_in(first_scene, earlier, scene), budget))
    }

    prove if is_over {
      exceeds(valid_windows_in(first_scene, events, current), budget)
    }
  }
}

// Whether enough was recorded for a pass, given that no window is over the budget.
pub spec fn was_judged(timeline: Timeline, min_windows: MinWindows, excused: [Text]) -> Bool {
  (first_scene, events) = (timeline.header.first_scene, timeline.events)
  longest_ms = timeline.header.windows_ms.max() else return false
  sampling = Sampling { longest_ms, min_windows }
  history.is_complete(events)
    and (any scene: Text {
      history.was_played(first_scene, events, scene)
        and not is_short(valid_windows_in(first_scene, events, scene), sampling)
    })
    and every scene: Text {
      if history.was_played(first_scene, events, scene) and not excused.has(scene) {
        not is_short(valid_windows_in(first_scene, events, scene), sampling)
      }
    }
}

pub spec fn has_right_verdict(
  scene: SceneFindings,
  windows: [Reading],
  budget: Amount,
  sampling: Sampling,
) -> Bool {
  scene.is_undersampled == is_short(windows, sampling)
    and (scene.verdict is :over_budget) == exceeds(windows, budget)
    and (scene.verdict is :within_budget)
      == not (exceeds(windows, budget) or is_short(windows, sampling))
}

pub spec fn lists(cold: [ColdRegion], name: Text) -> Bool {
  any region in cold { region.name == name }
}

// A region that was listed twice would count twice in the saving.
pub spec fn has_no_repeats(cold: [ColdRegion]) -> Bool {
  every i in 0..cold.size {
    every j in 0..cold.size { i == j or cold[i].name != cold[j].name }
  }
}

pub spec fn has_right_sizes(cold: [ColdRegion], windows: [Reading]) -> Bool {
  has_no_repeats(cold)
    and every region in cold { is_least_loaded(windows, region.name, region.loaded) }
}

pub spec fn has_right_cold(scene: SceneFindings, windows: [Reading], sampling: Sampling) -> Bool {
  has_right_sizes(scene.cold, windows)
    and every name: Text { lists(scene.cold, name) == is_cold(windows, sampling, name) }
}

// Each amount is one that a single window saw, and no window saw more.
pub spec fn has_right_peak(scene: SceneFindings, windows: [Reading]) -> Bool {
  most = scene.touched else return windows.is_empty()
  (every window in windows { window.memory.total.touched <= most })
    and any window in windows { window.memory.total.touched == most }
}

// What the window saw touched in a region, or in the whole game if that's none.
spec fn seen(window: Reading, length_ms: Millis, region: Text?) -> Amount? {
  if window.window_ms != length_ms { return none }
  name = region else return window.memory.total.touched
  window.memory.regions.get(name)?.touched
}

pub spec fn is_most_seen(
  amount: Amount?,
  windows: [Reading],
  length_ms: Millis,
  region: Text?,
) -> Bool {
  most = amount else return every window in windows { seen(window, length_ms, region) is none }
  (every window in windows { (seen(window, length_ms, region) else 0) <= most })
    and any window in windows { seen(window, length_ms, region) == most }
}

pub proof fn region_has_most_seen(tally: Tally, name: Text, length_ms: Millis) {
  require tally.regions.has(name)
  claim is_most_seen(tally.regions[name].touched.get(length_ms), tally.windows, length_ms, name)

  samples = tally.regions[name].samples
  prove every window in tally.windows {
    if seen(window, length_ms, name) is some(touched) { samples.has(Sample { length_ms, touched }) }
  }

  prove every sample in samples {
    any window in tally.windows { seen(window, sample.length_ms, name) == sample.touched }
  }
}

pub spec fn has_right_curve(scene: SceneFindings, windows: [Reading], lengths: [Millis]) -> Bool {
  scene.curve.size == lengths.size and every at, point in scene.curve {
    point.window_ms == lengths[at]
      and point.windows == windows.count(window => window.window_ms == point.window_ms)
      and is_most_seen(point.touched, windows, point.window_ms, none)
  }
}

pub spec fn are_distinct(names: [Text]) -> Bool {
  every i in 0..names.size {
    every j in 0..i { names[i] != names[j] }
  }
}

pub spec fn are_right_regions(regions: [Region], windows: [Reading], lengths: [Millis]) -> Bool {
  (every name: Text {
    (any region in regions { region.name == name })
      == any window in windows { window.memory.regions.has(name) }
  })
    and are_distinct(regions.map(region => region.name))
    and every region in regions {
      region.curve.size == lengths.size and every at, amount in region.curve {
        is_most_seen(amount, windows, lengths[at], region.name)
      }
    }
}

pub spec fn has_any(window: Reading, names: [Text]) -> Bool {
  any name in names { window.memory.regions.has(name) }
}

pub spec fn loaded_in(window: Reading, names: [Text]) -> Int {
  names.sum(name => window.memory.usage_of(name).loaded)
}

pub spec fn touched_in(window: Reading, names: [Text]) -> Int {
  names.sum(name => window.memory.usage_of(name).touched)
}

// A total for several regions is one that a single window had, and no window had more.
pub spec fn is_most_loaded_in(most: Amount, windows: [Reading], names: [Text]) -> Bool {
  (every window in windows { loaded_in(window, names) <= most })
    and (most == 0 or any window in windows { loaded_in(window, names) == most })
}

pub spec fn is_most_touched_in(
  amount: Amount?,
  windows: [Reading],
  length_ms: Millis,
  names: [Text],
) -> Bool {
  (every window in windows {
    if window.window_ms == length_ms and has_any(window, names) {
      amount is some(most) and touched_in(window, names) <= most
    }
  })
    and if amount is some(most) {
      any window in windows {
        window.window_ms == length_ms
          and has_any(window, names)
          and touched_in(window, names) == most
      }
    }
}

// `entries` is what's left of the window's regions, as each name's is taken out in turn.
proof fn part_of_total(entries: [MapEntry<Text, Usage>], window: Reading, names: [Text]) {
  require are_distinct(names), are_distinct(entries.map(entry => entry.key))
  require every name in names { map_get(entries, name) == window.memory.regions.get(name) }
  claim touched_in(window, names) <= entries.sum(entry => entry.value.touched)

  if names.last() is some(last) {
    // Taking a region out lowers the sum by just its own amount.
    map_sum_without(entries, last, entry => entry.value.touched)
    part_of_total(map_without_key(entries, last), window, names[..names.size - 1])
  }
}

pub proof fn touched_within_total(window: Reading, names: [Text]) {
  require are_distinct(names)
  claim touched_in(window, names) <= window.memory.total.touched

  part_of_total(window.memory.regions.entry_list(), window, names)
}
