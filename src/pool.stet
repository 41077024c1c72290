// Pools the scenes of several recordings, which are added one after another.
import ./history { Played }
import ./pooled_scene { PooledScene }
import ./recording { Event, Header }
import ./timeline { Timeline }

pub type Pool {
  pub readonly scenes: Map<Text, PooledScene> = Map(),
  pub readonly recordings: ProofOnly<List<Played>> = proof_only([]),
}
  // It has just the scenes that were played, and each has just what its own windows saw.
  claim every name: Text {
    @scenes.has(name) == history.was_played_by_any(@recordings, name)
  }
  claim every name: Text {
    valid = history.pooled_windows_in(@recordings, name)
    if @scenes.get(name) is some(scene) {
      identical(scene.windows, valid)
    } else {
      valid.is_empty()
    }
  }
  claim every name: Text {
    every file: Text {
      (@scenes.get(name) is some(scene) and scene.used.has(file))
        == history.was_touched_by_any(@recordings, name, file)
    }
  }

pub fn Pool.new() -> Pool {
  claim result.recordings.is_empty()

  Pool {}
}

pub spec fn played(timeline: Timeline) -> Played {
  Played { first_scene: timeline.header.first_scene, events: timeline.events }
}

// Begins the next recording, and returns the timeline to add its events with.
pub fn Pool.begin(edit self, header: Header) -> Timeline {
  claim identical(result, Timeline.new(header))
  claim identical(@recordings, old @recordings + [played(result)])

  timeline = Timeline.new(header)
  _ = @scenes.get_or_insert(header.first_scene, PooledScene.new())
  @recordings = proof_only(@recordings + [played(timeline)])
  timeline
}

pub fn Pool.add(edit self, edit timeline: Timeline, event: Event) {
  proved require @recordings.last() is some(last) and identical(last, played(timeline))

  spec earlier = (old @recordings)[..(old @recordings).size - 1]
  claim fails == not (old timeline).allows(event)
  claim if succeeds {
    timeline.follows(old timeline, event) and identical(@recordings, earlier + [played(timeline)])
  }

  match timeline.add(event) {
    :entered(scene) => _ = @scenes.get_or_insert(scene, PooledScene.new())
    :valid(span, window) => @scenes[span.scene].keep(window)
    :discarded(span, seen) => @scenes[span.scene].note_use(seen)
    :cleared | :ended => {}
  }

  @recordings = proof_only(earlier + [played(timeline)])
}
