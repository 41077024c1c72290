// What a series of valid windows shows, whether they're one scene's or the whole recording's.
import ./curve { Curve, Sample }
import ./evidence { is_least_loaded, shows_untouched }
import ./memory { Amount, Snapshot }
import ./recording { Millis, Reading }
import ./sampling { Sampling }

spec fn total_samples(windows: [Reading]) -> [Sample] {
  windows.map(window => Sample {
    length_ms: window.window_ms,
    touched: window.memory.total.touched,
  })
}

spec fn region_samples(windows: [Reading], region: Text) -> [Sample] {
  claim every window in windows {
    if window.memory.regions.get(region) is some(usage) {
      result.has(Sample { length_ms: window.window_ms, touched: usage.touched })
    }
  }

  claim every sample in result {
    any window in windows {
      window.window_ms == sample.length_ms
        and window.memory.regions.get(region)?.touched == sample.touched
    }
  }

  last = windows.last() else return []
  earlier = region_samples(windows[..windows.size - 1], region)
  usage = last.memory.regions.get(region) else return earlier
  earlier + [Sample { length_ms: last.window_ms, touched: usage.touched }]
}

spec fn samples_in(curves: Map<Text, Curve>, region: Text) -> [Sample] {
  if curves.get(region) is some(curve) { curve.samples } else { [] }
}

pub type Tally {
  pub readonly total: Curve = Curve.new(),
  pub readonly regions: Map<Text, Curve> = Map(),
  counts: Map<Millis, Size> = Map(),     // how many windows there were of each length
  untouched: Map<Text, Amount> = Map(),  // each with the least of it that was loaded
  pub readonly windows: ProofOnly<List<Reading>> = proof_only([]),
}
  // The curves are made from just these windows.
  claim @total.samples == total_samples(@windows)
  claim every region: Text {
    samples_in(@regions, region) == region_samples(@windows, region)
  }
  claim every region: Text {
    @regions.has(region) == any window in @windows { window.memory.regions.has(region) }
  }
  claim @counts.is_empty() == @windows.is_empty()
  claim every length_ms: Millis {
    (@counts.get(length_ms) else 0) == @windows.count(window => window.window_ms == length_ms)
  }
  claim every region: Text {
    @untouched.has(region)
      == (not @windows.is_empty() and every window in @windows { shows_untouched(window, region) })
  }
  claim every region: Text {
    if @untouched.get(region) is some(least) { is_least_loaded(@windows, region, least) }
  }

pub fn Tally.new() -> Tally {
  claim result.windows.is_empty()

  Tally {}
}

fn extend_curves(edit curves: Map<Text, Curve>, window: Reading) {
  claim every region: Text {
    curves.has(region) == ((old curves).has(region) or window.memory.regions.has(region))
  }

  claim every region: Text {
    samples_in(curves, region)
      == if window.memory.regions.get(region) is some(usage) {
        samples_in(old curves, region)
          + [Sample { length_ms: window.window_ms, touched: usage.touched }]
      } else {
        samples_in(old curves, region)
      }
  }

  for region, usage in window.memory.regions {
    curves.get_or_insert(region, Curve.new()).add(window.window_ms, usage)
  }
}

fn still_untouched(
  earlier: Map<Text, Amount>,
  is_first: Bool,
  memory: Snapshot,
) -> Map<Text, Amount> {
  claim every region: Text {
    result.has(region)
      == ((is_first or earlier.has(region))
        and memory.regions.get(region) is some(usage)
        and usage.loaded > 0
        and usage.touched == 0)
  }

  claim every region: Text {
    loaded = memory.usage_of(region).loaded
    if result.get(region) is some(least) {
      least == if is_first { loaded } else { min(earlier.get(region) else 0, loaded) }
    }
  }

  var untouched = Map<Text, Amount>()
  for region, usage in memory.regions {
    if usage.loaded == 0 or usage.touched > 0 { continue }
    least = if is_first { usage.loaded } else { earlier.get(region) else continue }
    untouched[region] = min(least, usage.loaded)
  }

  untouched
}

pub fn Tally.add(edit self, window: Reading) {
  claim identical(@windows, old @windows + [window])

  @untouched = still_untouched(@untouched, @counts.is_empty(), window.memory)
  @counts[window.window_ms] = (@counts.get(window.window_ms) else 0) + 1
  @total.add(window.window_ms, window.memory.total)
  extend_curves(edit @regions, window)
  @windows = proof_only(@windows + [window])
}

pub fn Tally.count(self, length_ms: Millis) -> Size {
  claim result == @windows.count(window => window.window_ms == length_ms)

  @counts.get(length_ms) else 0
}

pub fn Tally.is_undersampled(self, sampling: Sampling) -> Bool {
  claim result
    == (@windows.count(window => window.window_ms == sampling.longest_ms) < sampling.min_windows)

  @count(sampling.longest_ms) < sampling.min_windows
}

// Returns the cold regions, each with the least of it that was loaded.
pub fn Tally.cold(self, sampling: Sampling) -> Map<Text, Amount> {
  claim every region: Text {
    result.has(region)
      == (not @is_undersampled(sampling)
        and every window in @windows { shows_untouched(window, region) })
  }

  claim every region, size in result { is_least_loaded(@windows, region, size) }

  if @is_undersampled(sampling) { Map() } else { @untouched }
}

pub type Verdict = over_budget | within_budget | unknown

// One window is enough to show that a scene is over, so that holds even if it's undersampled.
pub fn Tally.verdict(self, budget: Amount, sampling: Sampling) -> Verdict {
  claim (result is :over_budget) == any window in @windows { window.memory.total.touched > budget }
  claim (result is :within_budget)
    == (not @is_undersampled(sampling)
      and every window in @windows { window.memory.total.touched <= budget })

  if @total.peak > budget { return :over_budget }
  if @is_undersampled(sampling) { :unknown } else { :within_budget }
}
