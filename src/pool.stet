// Pools the scenes of several recordings. It takes their events as one long playtest, in which each
// recording begins with a mark of its first scene.
import ./history
import ./pooled_scene { PooledScene }
import ./recording { Mark, What }
import ./timeline { Timeline }

pub type Pool {
  pub readonly scenes: Map<Text, PooledScene> = Map(),
  timeline: Timeline = Timeline.new(""),  // Only the order of events matters, so its time stays 0.
  pub readonly events: ProofOnly<List<What>> = proof_only([]),
}
  claim @timeline.scene == history.scene_after("", @events)
  claim @timeline.cleared_in() == history.scene_at_clear("", @events)
  claim @timeline.has_changed_since_clear() == history.has_mark_since_clear(@events)

  // It has just the scenes that were played, and each has just what its own windows saw.
  claim every name: Text {
    @scenes.has(name) == @events.has(:mark(Mark { scene: name }))
  }
  claim every name: Text {
    valid = history.valid_windows_in("", @events, name)
    if @scenes.get(name) is some(scene) {
      identical(scene.windows, valid)
    } else {
      valid.is_empty()
    }
  }
  claim every name: Text {
    every file: Text {
      (@scenes.get(name) is some(scene) and scene.used.has(file))
        == history.was_touched_in("", @events, name, file)
    }
  }

pub fn Pool.new() -> Pool {
  claim result.events.is_empty()

  Pool {}
}

pub fn Pool.add(edit self, what: What) {
  claim if succeeds { identical(@events, old @events + [what]) }

  match what {
    :mark(mark) => {
      @timeline.mark(mark.scene)
      _ = @scenes.get_or_insert(mark.scene, PooledScene.new())
    }
    :clear => @timeline.clear()
    :reading(window) => {
      span = @timeline.read()
      if span.is_valid {
        @scenes[span.scene].keep(window)
      } else {
        @scenes[span.scene].note_use(window.memory)
      }
    }
    :last_reading(last) => @scenes[@timeline.scene_at_clear()].note_use(last.memory)
    :end => {}
  }

  @events = proof_only(@events + [what])
}
