// What a recording's events mean, in the spec's words. Only claims use this.
import ./recording { LastReading, Reading, What }

pub spec fn scene_after(first_scene: Text, events: [What]) -> Text {
  last = events.last() else return first_scene
  if last is :mark(mark) { mark.scene } else { scene_after(first_scene, events[..events.size - 1]) }
}

pub spec fn was_played(first_scene: Text, events: [What], scene: Text) -> Bool {
  scene == first_scene or any event in events { event is :mark(mark) and mark.scene == scene }
}

pub spec fn is_complete(events: [What]) -> Bool { events.last() is some(:end) }

// Whether a window that ends after these events crosses a scene change.
pub spec fn has_mark_since_clear(events: [What]) -> Bool {
  last = events.last() else return false
  match last {
    :mark(_) => true
    :clear => false
    :reading(_) | :last_reading(_) | :end => has_mark_since_clear(events[..events.size - 1])
  }
}

pub spec fn valid_windows(events: [What]) -> [Reading] {
  last = events.last() else return []
  earlier = events[..events.size - 1]
  if last is :reading(window) and not has_mark_since_clear(earlier) {
    valid_windows(earlier) + [window]
  } else {
    valid_windows(earlier)
  }
}

pub spec fn valid_windows_in(first_scene: Text, events: [What], scene: Text) -> [Reading] {
  last = events.last() else return []
  earlier = events[..events.size - 1]
  if last is :reading(window)
      and not has_mark_since_clear(earlier)
      and scene_after(first_scene, earlier) == scene {
    valid_windows_in(first_scene, earlier, scene) + [window]
  } else {
    valid_windows_in(first_scene, earlier, scene)
  }
}

// The scene in which a window began, if it ends after these events.
pub spec fn scene_at_clear(first_scene: Text, events: [What]) -> Text? {
  last = events.last() else return none
  earlier = events[..events.size - 1]
  if last is :clear {
    scene_after(first_scene, earlier)
  } else {
    scene_at_clear(first_scene, earlier)
  }
}

// Whether there's been a clear, and since then no discarded reading and none of the longest length.
pub spec fn awaits_reading(events: [What], longest_ms: Int) -> Bool {
  last = events.last() else return false
  earlier = events[..events.size - 1]
  match last {
    :clear => true
    :reading(window) => window.window_ms != longest_ms
      and not has_mark_since_clear(earlier)
      and awaits_reading(earlier, longest_ms)
    :last_reading(_) => false
    :mark(_) | :end => awaits_reading(earlier, longest_ms)
  }
}

// How many windows began in the scene, and still awaited a reading at the next clear or the end.
pub spec fn unread_windows_in(
  first_scene: Text,
  events: [What],
  longest_ms: Int,
  scene: Text,
) -> Int {
  last = events.last() else return 0
  earlier = events[..events.size - 1]
  is_lost = last is :clear | :end
    and awaits_reading(earlier, longest_ms)
    and scene_at_clear(first_scene, earlier) == scene
  unread_windows_in(first_scene, earlier, longest_ms, scene) + if is_lost { 1 } else { 0 }
}

pub spec fn saw_touched(event: What, region: Text) -> Bool {
  match event {
    :reading(window) => window.memory.usage_of(region).touched > 0
    :last_reading(last) => last.memory.usage_of(region).touched > 0
    :mark(_) | :clear | :end => false
  }
}

// Whether any window that began in the scene, valid or discarded, saw the region touched.
pub spec fn was_touched_in(first_scene: Text, events: [What], scene: Text, region: Text) -> Bool {
  last = events.last() else return false
  earlier = events[..events.size - 1]
  (saw_touched(last, region) and scene_at_clear(first_scene, earlier) == scene)
    or was_touched_in(first_scene, earlier, scene, region)
}

// One of the recordings that a plan pools.
pub spec data Played { first_scene: Text, events: List<What> }

pub spec fn was_played_by_any(recordings: [Played], scene: Text) -> Bool {
  any played in recordings { was_played(played.first_scene, played.events, scene) }
}

pub spec fn pooled_windows_in(recordings: [Played], scene: Text) -> [Reading] {
  last = recordings.last() else return []
  pooled_windows_in(recordings[..recordings.size - 1], scene)
    + valid_windows_in(last.first_scene, last.events, scene)
}

pub spec fn was_touched_by_any(recordings: [Played], scene: Text, region: Text) -> Bool {
  any played in recordings {
    was_touched_in(played.first_scene, played.events, scene, region)
  }
}

// The reading that's taken on stopping changes no scene's valid windows, so it changes none of the
// amounts, verdicts and cold lists, which `findings.judge` takes from those alone.
pub proof fn last_reading_counts_for_nothing(first_scene: Text, events: [What], last: LastReading) {
  spec with_it = events + [:last_reading(last)] + [:end]
  spec without_it = events + [:end]
  claim identical(valid_windows(with_it), valid_windows(without_it))
  claim every scene: Text {
    identical(
      valid_windows_in(first_scene, with_it, scene),
      valid_windows_in(first_scene, without_it, scene),
    )
  }
}
