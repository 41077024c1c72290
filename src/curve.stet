// Touched memory against window length, for a whole scene or for one of its regions.
//
// The kernel says how many pages were touched, and not which. Two windows may have touched the very
// same ones, so a curve only ever keeps the larger amount.
import ./memory { Amount, Usage }
import ./recording { Millis }

pub data Sample { length_ms: Millis, touched: Amount }

pub type Curve {
  pub readonly touched: Map<Millis, Amount> = Map(),  // the most, for each window length
  pub readonly peak: Amount = 0,                      // the most, for any length
  pub readonly loaded: Amount = 0,                    // the most that was loaded
  pub readonly samples: ProofOnly<List<Sample>> = proof_only([]),
}
  // Each amount was seen in one window, and no window saw more.
  claim every length_ms, touched in @touched { @samples.has(Sample { length_ms, touched }) }
  claim @peak == 0 or any sample in @samples { sample.touched == @peak }
  claim every sample in @samples {
    @touched.get(sample.length_ms) is some(most) and sample.touched <= most <= @peak
  }

  // However many windows there are, it never shows more memory touched than the game had. No other
  // claim here compares it with what was loaded.
  claim @peak <= @loaded and every _, touched in @touched { touched <= @peak }

pub fn Curve.new() -> Curve {
  claim result.samples.is_empty()

  Curve {}
}

pub fn Curve.add(edit self, length_ms: Millis, usage: Usage) {
  claim @samples == old @samples + [Sample { length_ms, touched: usage.touched }]
  claim @loaded == max(old @loaded, usage.loaded)

  @touched[length_ms] = max(@touched.get(length_ms) else 0, usage.touched)
  @peak = max(@peak, usage.touched)
  @loaded = max(@loaded, usage.loaded)
  @samples = proof_only(@samples + [Sample { length_ms, touched: usage.touched }])
}

test "windows aren't added up" {
  var curve = Curve.new()
  for (length_ms, touched) in [(100, 30), (1000, 40), (100, 50), (100, 20)] {
    curve.add(length_ms, Usage { loaded: 60, touched })
  }

  expect curve.touched == Map.of_pairs([(100, 50), (1000, 40)])
  expect curve.peak == 50 and curve.loaded == 60
}
