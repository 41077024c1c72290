// What each of a scene's valid windows had in each region.
//
// Regions peak in different windows, so their curves can't be added up. A total for several has to
// be taken window by window, and which regions it's for isn't known until all have been read.
import ./curve { Curve }
import ./memory { Snapshot, Usage }
import ./recording { Millis, Reading }

// The windows `from..to` all had this in a region. A long recording has many regions that seldom
// change, so an entry for every window would be a waste of memory.
data Stretch { from: Size, to: Size, usage: Usage }

pub type Ledger {
  lengths: List<Millis> = [],  // the length of each window
  regions: Map<Text, List<Stretch>> = Map(),
}

pub fn Ledger.new() -> Ledger { Ledger {} }

fn extend_stretches(edit stretches: List<Stretch>, at: Size, usage: Usage) {
  if stretches.last() is some(last) and last.to == at and last.usage == usage {
    stretches[stretches.size - 1].to = at + 1
  } else {
    stretches.push(Stretch { from: at, to: at + 1, usage })
  }
}

pub fn Ledger.add(edit self, window: Reading) {
  for name, usage in window.memory.regions {
    extend_stretches(edit @regions.get_or_insert(name, []), @lengths.size, usage)
  }

  @lengths.push(window.window_ms)
}

fn add_stretches(edit totals: List<Usage?>, stretches: [Stretch]) {
  for stretch in stretches {
    for at in stretch.from..stretch.to {
      total = totals[at] else Usage {}
      totals[at] = Usage {
        loaded: total.loaded + stretch.usage.loaded,
        touched: total.touched + stretch.usage.touched,
      }
    }
  }
}

// Returns the curve that these regions would have if they were one. Each has to have been in a
// window, and be named once.
pub fn Ledger.combined(self, names: [Text]) -> Curve {
  var totals: List<Usage?> = List.filled(@lengths.size, none)
  for name in names { add_stretches(edit totals, @regions[name]) }

  var together = Curve.new()
  for at, total in totals {
    if total is some(usage) { together.add(@lengths[at], usage) }
  }

  together
}
