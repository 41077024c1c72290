// Divides a scene's regions among the rows of its table.
import ./findings { Region, SceneFindings }
import ./ledger { Ledger }
import ./memory { Amount }

// The regions that have no row of their own, measured as one.
pub data Rest { count: Size, loaded: Amount, curve: List<Amount?> }

pub data Rows { own: [Region], rest: Rest? }

pub fn split(scene: SceneFindings, amounts: Ledger, top: Int) -> Rows {
  require top >= 1

  if scene.regions.size <= top { return Rows { own: scene.regions, rest: none } }
  names = scene.regions[top..].map(region => region.name)
  together = amounts.combined(names)
  rest = Rest {
    count: names.size,
    loaded: together.loaded,
    curve: scene.curve.map(point => together.touched.get(point.window_ms)),
  }

  Rows { own: scene.regions[..top], rest }
}
