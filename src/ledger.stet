// What each of a scene's valid windows had in each region.
//
// Regions peak in different windows, so their curves can't be added up. A total for several has to
// be taken window by window, and which regions it's for isn't known until all have been read.
import ./curve { Curve }
import ./memory { Snapshot, Usage }
import ./promises { has_any, loaded_in, touched_in }
import ./recording { Millis, Reading }

// The windows `from..to` all had this in a region. A long recording has many regions that seldom
// change, so an entry for every window would be a waste of memory.
data Stretch { from: Size, to: Size, usage: Usage }

// What the window at this position had. No two stretches cover the same one.
spec fn usage_at(stretches: [Stretch], at: Int) -> Usage? {
  last = stretches.last() else return none
  if last.from <= at < last.to { last.usage } else { usage_at(stretches[..stretches.size - 1], at) }
}

spec fn are_in_order(stretches: [Stretch], window_count: Int) -> Bool {
  every i, stretch in stretches {
    stretch.from < stretch.to <= window_count
      and every j in 0..i { stretches[j].to <= stretch.from }
  }
}

spec fn stretches_of(regions: Map<Text, List<Stretch>>, name: Text) -> [Stretch] {
  if regions.get(name) is some(stretches) { stretches } else { [] }
}

pub type Ledger {
  lengths: List<Millis> = [],  // the length of each window
  regions: Map<Text, List<Stretch>> = Map(),
  pub readonly windows: ProofOnly<List<Reading>> = proof_only([]),
}
  claim @lengths == @windows.map(window => window.window_ms)
  claim every name: Text { are_in_order(stretches_of(@regions, name), @windows.size) }
  claim every name: Text {
    every at, window in @windows {
      usage_at(stretches_of(@regions, name), at) == window.memory.regions.get(name)
    }
  }

pub fn Ledger.new() -> Ledger {
  claim result.windows.is_empty()

  Ledger {}
}

// Whether `after` has the windows before `at` as `before` does, and then one more.
spec fn extends(after: [Stretch], before: [Stretch], at: Int, usage: Usage?) -> Bool {
  are_in_order(after, at + 1)
    and usage_at(after, at) == usage
    and every earlier in 0..at { usage_at(after, earlier) == usage_at(before, earlier) }
}

fn extend_stretches(edit stretches: List<Stretch>, at: Size, usage: Usage) {
  claim if are_in_order(old stretches, at) { extends(stretches, old stretches, at, usage) }

  if stretches.last() is some(last) and last.to == at and last.usage == usage {
    stretches[stretches.size - 1].to = at + 1
  } else {
    stretches.push(Stretch { from: at, to: at + 1, usage })
  }
}

fn extend_regions(edit regions: Map<Text, List<Stretch>>, at: Size, seen: Snapshot) {
  proved require every name: Text { are_in_order(stretches_of(regions, name), at) }
  claim every name: Text {
    (before, after) = (stretches_of(old regions, name), stretches_of(regions, name))
    if seen.regions.get(name) is some(usage) {
      extends(after, before, at, usage)
    } else {
      after == before
    }
  }

  for name, usage in seen.regions {
    extend_stretches(edit regions.get_or_insert(name, []), at, usage)
  }
}

pub fn Ledger.add(edit self, window: Reading) {
  claim identical(@windows, old @windows + [window])

  extend_regions(edit @regions, @lengths.size, window.memory)
  @lengths.push(window.window_ms)
  @windows = proof_only(@windows + [window])
}

spec fn is_sum(total: Usage?, first: Usage?, second: Usage?) -> Bool {
  added = second else return total == first
  total is some(sum)
    and sum.loaded == (first?.loaded else 0) + added.loaded
    and sum.touched == (first?.touched else 0) + added.touched
}

fn add_stretch(edit totals: List<Usage?>, stretch: Stretch) {
  claim totals.size == old totals.size
  claim every at, total in totals {
    is_sum(
      total,
      (old totals)[at],
      if stretch.from <= at < stretch.to { stretch.usage } else { none },
    )
  }

  for at in stretch.from..stretch.to {
    total = totals[at] else Usage {}
    totals[at] = Usage {
      loaded: total.loaded + stretch.usage.loaded,
      touched: total.touched + stretch.usage.touched,
    }
  }
}

fn add_stretches(edit totals: List<Usage?>, stretches: [Stretch]) {
  proved require are_in_order(stretches, totals.size)
  claim totals.size == old totals.size
  claim every at, total in totals { is_sum(total, (old totals)[at], usage_at(stretches, at)) }

  for done, stretch in stretches {
    invariant totals.size == old totals.size and every at, total in totals {
      is_sum(total, (old totals)[at], usage_at(stretches[..done], at))
    }

    prove every at in stretch.from..stretch.to { usage_at(stretches[..done], at) is none }

    add_stretch(edit totals, stretch)
  }
}

spec fn is_total(total: Usage?, window: Reading, names: [Text]) -> Bool {
  (total is not none) == has_any(window, names)
    and (total?.loaded else 0) == loaded_in(window, names)
    and (total?.touched else 0) == touched_in(window, names)
}

// Returns each window's total for these regions, or none if it had none of them.
fn Ledger.totals(self, names: [Text]) -> List<Usage?> {
  claim result.size == @windows.size
  claim every at, window in @windows { is_total(result[at], window, names) }

  var totals: List<Usage?> = List.filled(@lengths.size, none)
  for done, name in names {
    invariant totals.size == @windows.size
      and every at, window in @windows { is_total(totals[at], window, names[..done]) }

    add_stretches(edit totals, @regions[name])
  }

  totals
}

// Returns the curve that these regions would have if they were one. Each has to have been in a
// window, and be named once.
pub fn Ledger.combined(self, names: [Text]) -> Curve {
  claim promises.is_most_loaded_in(result.loaded, @windows, names)
  claim every length_ms: Millis {
    promises.is_most_touched_in(result.touched.get(length_ms), @windows, length_ms, names)
  }

  var together = Curve.new()
  for at, total in @totals(names) {
    invariant every length_ms: Millis {
      promises.is_most_touched_in(together.touched.get(length_ms), @windows[..at], length_ms, names)
    }

    if total is some(usage) { together.add(@lengths[at], usage) }
  }

  together
}
