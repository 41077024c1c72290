// A playtest judged against a budget. This is what `report` prints, as text or as JSON.
import json { Json }
import ./curve { Curve }
import ./memory { Amount }
import ./playtest { Playtest, Scene }
import ./recording { Millis }
import ./tally { MinWindows, Sampling, Verdict }

pub data Findings {
  program: Text,
  is_complete: Bool,  // false if the recorder was killed, or is still running
  budget: Amount,
  sampling: Sampling,
  is_undersampled: Bool,
  cold_files: List<ColdRegion>,
  cold_other: List<ColdRegion>,
  scenes: List<SceneFindings>,
}

pub data ColdRegion { name: Text, loaded: Amount, touched_in_discarded: Bool }

pub data SceneFindings {
  name: Text,
  verdict: Verdict,
  is_undersampled: Bool,
  visits: Size,
  played_ms: Millis,
  watched_ms: Millis,
  discarded_windows: Size,
  loaded: Amount?,  // This and `touched` are none if it had no valid window.
  touched: Amount?,
  unmeasured: Amount,
  curve: List<Point>,
  cold: List<ColdRegion>,
  regions: List<Region>,
}

pub data Point { window_ms: Millis, windows: Size, lasted_ms: Millis?, touched: Amount? }

// `curve` has an amount for each window length, or none if no such window had the region loaded.
pub data Region { name: Text, loaded: Amount, curve: List<Amount?> }

// `writes_null` doesn't reach the records inside a type, so each that has an optional says it.
pub Findings is Json
pub SceneFindings is Json { writes_null = true }
pub Point is Json { writes_null = true }

fn cold_regions(cold: Map<Text, Amount>, was_touched: fn(Text) -> Bool) -> List<ColdRegion> {
  cold
    .map((name, loaded) => ColdRegion { name, loaded, touched_in_discarded: was_touched(name) })
    .sorted_by(region => (-region.loaded, region.name[..]))
}

fn regions(curves: Map<Text, Curve>, lengths: [Millis]) -> List<Region> {
  var found = curves.map((name, curve) => Region {
    name,
    loaded: curve.loaded,
    curve: lengths.map(length => curve.touched.get(length)),
  })

  found.sort_by(region => (-region.loaded, region.name[..]))
  found
}

fn judge_scene(
  name: Str,
  scene: Scene,
  lengths: [Millis],
  budget: Amount,
  sampling: Sampling,
) -> SceneFindings {
  tally = scene.tally
  has_windows = not tally.total.touched.is_empty()
  SceneFindings {
    name,
    verdict: tally.verdict(budget, sampling),
    is_undersampled: tally.is_undersampled(sampling),
    visits: scene.visits,
    played_ms: scene.played_ms,
    watched_ms: scene.watched_ms,
    discarded_windows: scene.discarded,
    loaded: if has_windows { tally.total.loaded } else { none },
    touched: if has_windows { tally.total.peak } else { none },
    unmeasured: scene.unmeasured,
    curve: lengths.map(window_ms => Point {
      window_ms,
      windows: tally.count(window_ms),
      lasted_ms: scene.lasted_ms.get(window_ms),
      touched: tally.total.touched.get(window_ms),
    }),
    cold: cold_regions(tally.cold(sampling), region => scene.touched_in_discarded.has(region)),
    regions: regions(tally.regions, lengths),
  }
}

pub fn judge(playtest: Playtest, budget: Amount, min_windows: MinWindows) -> Findings {
  lengths = playtest.header.windows_ms
  longest_ms = lengths.max() else panic("a header has at least one length")
  sampling = Sampling { longest_ms, min_windows }
  cold = cold_regions(playtest.whole.cold(sampling), region => {
    playtest.scenes.any((_, scene) => scene.touched_in_discarded.has(region))
  })

  Findings {
    program: playtest.header.program,
    is_complete: playtest.has_ended,
    budget,
    sampling,
    is_undersampled: playtest.whole.is_undersampled(sampling),
    cold_files: cold.filter(region => memory.is_file(region.name)),
    cold_other: cold.filter(region => not memory.is_file(region.name)),
    scenes: playtest.scenes.map(
      (name, scene) => judge_scene(name, scene, lengths, budget, sampling)
    ),
  }
}

pub fn Findings.is_over_budget(self) -> Bool { @scenes.any(scene => scene.verdict is :over_budget) }
