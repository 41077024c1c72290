// A playtest judged against a budget. This is what `report` prints, as text or as JSON.
import json { Json }
import ./doubt { Doubt }
import ./evidence
import ./history
import ./memory { Amount }
import ./playtest { Playtest, Scene }
import ./promises
import ./recording { Millis }
import ./sampling { MinWindows, Sampling }
import ./tally { Tally, Verdict }

pub data Findings {
  program: Text,
  is_complete: Bool,  // false if the recorder was killed, or is still running
  budget: Amount,
  sampling: Sampling,
  is_undersampled: Bool,
  cold_files: List<ColdRegion>,
  cold_other: List<ColdRegion>,
  scenes: List<SceneFindings>,
}

pub data ColdRegion { name: Text, loaded: Amount, touched_in_discarded: Bool }

pub data SceneFindings {
  name: Text,
  verdict: Verdict,
  is_undersampled: Bool,
  visits: Size,
  played_ms: Millis,
  watched_ms: Millis,
  discarded_windows: Size,
  loaded: Amount?,  // This and `touched` are none if it had no valid window.
  touched: Amount?,
  unmeasured: Amount,
  unread_windows: Size,
  curve: List<Point>,
  cold: List<ColdRegion>,
  regions: List<Region>,
}

pub data Point { window_ms: Millis, windows: Size, lasted_ms: Millis?, touched: Amount? }

// `curve` has an amount for each window length, or none if no such window had the region loaded.
pub data Region { name: Text, loaded: Amount, curve: List<Amount?> }

// `writes_null` doesn't reach the records inside a type, so each that has an optional says it.
pub Findings is Json
pub SceneFindings is Json { writes_null = true }
pub Point is Json { writes_null = true }

fn cold_regions(cold: Map<Text, Amount>, was_touched: fn(Text) -> Bool) -> List<ColdRegion> {
  claim every region in result { cold.get(region.name) == region.loaded }
  claim every name, _ in cold { promises.lists(result, name) }
  claim promises.has_no_repeats(result)

  cold
    .map((name, loaded) => ColdRegion { name, loaded, touched_in_discarded: was_touched(name) })
    .sorted_by(region => (-region.loaded, region.name[..]))
}

fn of_kind(cold: [ColdRegion], is_file: Bool) -> List<ColdRegion> {
  claim every region in result { cold.has(region) }
  claim every name: Text {
    promises.lists(result, name) == (promises.lists(cold, name) and memory.is_file(name) == is_file)
  }

  claim if promises.has_no_repeats(cold) { promises.has_no_repeats(result) }

  cold.filter(region => memory.is_file(region.name) == is_file)
}

fn regions(tally: Tally, lengths: [Millis]) -> List<Region> {
  claim promises.are_right_regions(result, tally.windows, lengths)

  prove every name, curve in tally.regions {
    every length in lengths {
      promises.is_most_seen(curve.touched.get(length), tally.windows, length, name)
    }
  } by {
    promises.region_has_most_seen(tally, name, length)
  }

  var found = tally.regions.map((name, curve) => Region {
    name,
    loaded: curve.loaded,
    curve: lengths.map(length => curve.touched.get(length)),
  })

  found.sort_by(region => (-region.loaded, region.name[..]))
  found
}

fn judge_scene(
  name: Str,
  scene: Scene,
  unread_windows: Size,
  lengths: [Millis],
  budget: Amount,
  sampling: Sampling,
) -> SceneFindings {
  claim result.name == name and result.unread_windows == unread_windows
  claim promises.has_right_verdict(result, scene.tally.windows, budget, sampling)
  claim promises.has_right_cold(result, scene.tally.windows, sampling)
  claim promises.has_right_peak(result, scene.tally.windows)
  claim promises.has_right_curve(result, scene.tally.windows, lengths)
  claim promises.are_right_regions(result.regions, scene.tally.windows, lengths)

  tally = scene.tally
  has_windows = not tally.total.touched.is_empty()
  SceneFindings {
    name,
    verdict: tally.verdict(budget, sampling),
    is_undersampled: tally.is_undersampled(sampling),
    visits: scene.visits,
    played_ms: scene.played_ms,
    watched_ms: scene.watched_ms,
    discarded_windows: scene.discarded,
    loaded: if has_windows { tally.total.loaded } else { none },
    touched: if has_windows { tally.total.peak } else { none },
    unmeasured: scene.unmeasured,
    unread_windows,
    curve: lengths.map(window_ms => Point {
      window_ms,
      windows: tally.count(window_ms),
      lasted_ms: scene.lasted_ms.get(window_ms),
      touched: tally.total.touched.get(window_ms),
    }),
    cold: cold_regions(tally.cold(sampling), region => scene.touched_in_discarded.has(region)),
    regions: regions(tally, lengths),
  }
}

pub fn judge(playtest: Playtest, budget: Amount, min_windows: MinWindows) -> Findings {
  spec header = playtest.timeline.header
  spec events = playtest.timeline.events
  claim result.budget == budget and result.sampling.min_windows == min_windows
  claim result.is_complete == history.is_complete(events)
  claim header.windows_ms.has(result.sampling.longest_ms)
  claim every length in header.windows_ms { length <= result.sampling.longest_ms }

  // Each scene that was played is reported, from just its own valid windows.
  claim every name: Text {
    (any scene in result.scenes { scene.name == name })
      == history.was_played(header.first_scene, events, name)
  }

  claim every scene in result.scenes {
    windows = history.valid_windows_in(header.first_scene, events, scene.name)
    promises.has_right_verdict(scene, windows, budget, result.sampling)
      and promises.has_right_cold(scene, windows, result.sampling)
      and promises.has_right_peak(scene, windows)
      and promises.has_right_curve(scene, windows, header.windows_ms)
      and promises.are_right_regions(scene.regions, windows, header.windows_ms)
  }

  claim every scene in result.scenes {
    scene.unread_windows == history.unread_windows_in(
      header.first_scene, events, result.sampling.longest_ms, scene.name,
    )
  }

  // The rest goes by all of the recording's valid windows. The first follows from the scenes'
  // verdicts, and is a step in the proof of `report`'s exit code.
  spec valid = history.valid_windows(events)
  claim result.is_over_budget() == evidence.exceeds(valid, budget)
  claim result.is_undersampled == evidence.is_short(valid, result.sampling)
  claim every name: Text {
    is_cold = evidence.is_cold(valid, result.sampling, name)
    promises.lists(result.cold_files, name) == (is_cold and memory.is_file(name))
      and promises.lists(result.cold_other, name) == (is_cold and not memory.is_file(name))
  }

  claim promises.has_right_sizes(result.cold_files, valid)
  claim promises.has_right_sizes(result.cold_other, valid)

  proof promises.exceeds_in_a_scene(playtest.timeline, events.size, budget)
  timeline = playtest.timeline
  lengths = timeline.header.windows_ms
  sampling = Sampling { longest_ms: timeline.header.longest_ms(), min_windows }
  cold = cold_regions(playtest.whole.cold(sampling), region => {
    playtest.scenes.any((_, scene) => scene.touched_in_discarded.has(region))
  })

  Findings {
    program: timeline.header.program,
    is_complete: timeline.has_ended,
    budget,
    sampling,
    is_undersampled: playtest.whole.is_undersampled(sampling),
    cold_files: of_kind(cold, is_file: true),
    cold_other: of_kind(cold, is_file: false),
    scenes: playtest.scenes.map(
      (name, scene) => judge_scene(
        name,
        scene,
        timeline.unread.get(name) else 0,
        lengths,
        budget,
        sampling,
      )
    ),
  }
}

pub fn Findings.is_over_budget(self) -> Bool {
  claim result == any scene in @scenes { scene.verdict is :over_budget }

  @scenes.any(scene => scene.verdict is :over_budget)
}

pub fn Findings.doubts(self, excused: [Text]) -> List<Doubt> {
  claim result.is_empty()
    == (@is_complete
      and (any scene in @scenes { not scene.is_undersampled })
      and every scene in @scenes { not scene.is_undersampled or excused.has(scene.name) })

  var doubts = List<Doubt>()
  if not @is_complete { doubts.push(:cut_short(none)) }
  doubts + doubt.about_sampling(@scenes.map(scene => (scene.name, scene.is_undersampled)), excused)
}
