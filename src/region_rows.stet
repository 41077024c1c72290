// Divides a scene's regions among the rows of its table.
import ./findings { Region, SceneFindings }
import ./ledger { Ledger }
import ./memory { Amount }
import ./promises

// The regions that have no row of their own, measured as one.
pub data Rest { count: Size, loaded: Amount, curve: List<Amount?> }

pub data Rows { own: [Region], rest: Rest? }

pub fn split(scene: SceneFindings, amounts: Ledger, top: Int) -> Rows {
  require top >= 1

  // Each region has a row of its own or is in the last, and --top changes no row of its own.
  spec others = scene.regions[min(top, scene.regions.size)..].map(region => region.name)
  claim result.own == scene.regions[..min(top, scene.regions.size)]
  claim (result.rest is none) == others.is_empty()
  claim if result.rest is some(last) {
    last.count == others.size
      and promises.is_most_loaded_in(last.loaded, amounts.windows, others)
      and last.curve.size == scene.curve.size
      and every at, point in scene.curve {
        promises.is_most_touched_in(last.curve[at], amounts.windows, point.window_ms, others)
      }
  }

  // The last row never shows more touched than the whole game touched in one window. The claim
  // above doesn't compare it with the total, which it could pass if a region were named twice.
  claim if result.rest is some(last) and promises.are_distinct(others) {
    every amount in last.curve {
      if amount is some(touched) {
        any window in amounts.windows { touched <= window.memory.total.touched }
      }
    }
  }

  prove every window in amounts.windows {
    if promises.are_distinct(others) {
      promises.touched_in(window, others) <= window.memory.total.touched
    }
  } by {
    promises.touched_within_total(window, others)
  }

  if scene.regions.size <= top { return Rows { own: scene.regions, rest: none } }
  names = scene.regions[top..].map(region => region.name)
  together = amounts.combined(names)
  rest = Rest {
    count: names.size,
    loaded: together.loaded,
    curve: scene.curve.map(point => together.touched.get(point.window_ms)),
  }

  Rows { own: scene.regions[..top], rest }
}
