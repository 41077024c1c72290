// Pools the scenes of several recordings. It takes their events as one long playtest, in which each
// recording begins with a mark of its first scene.
import ./pooled_scene { PooledScene }
import ./recording { What }
import ./timeline { Timeline }

pub type Pool {
  pub readonly scenes: Map<Text, PooledScene> = Map(),
  timeline: Timeline = Timeline.new(""),  // Only the order of events matters, so its time stays 0.
}

pub fn Pool.new() -> Pool { Pool {} }

pub fn Pool.add(edit self, what: What) {
  match what {
    :mark(mark) => {
      @timeline.mark(mark.scene)
      _ = @scenes.get_or_insert(mark.scene, PooledScene.new())
    }
    :clear => @timeline.clear()
    :reading(window) => {
      span = @timeline.read()
      if span.is_valid {
        @scenes[span.scene].keep(window)
      } else {
        @scenes[span.scene].note_use(window.memory)
      }
    }
    :last_reading(last) => @scenes[@timeline.scene_at_clear()].note_use(last.memory)
    :end => {}
  }
}
