import ./samples { window }

fn combine(windows: [Reading], names: [Text]) -> Curve {
  var ledger = Ledger.new()
  for each_window in windows { ledger.add(each_window) }
  ledger.combined(names)
}

test "regions that peak in different windows are only added within a window" {
  windows = [
    window(1000, [("a", 100, 90), ("b", 20, 10), ("other", 500, 500)]),
    window(1000, [("a", 30, 10), ("b", 100, 80)]),
  ]
  together = combine(windows, ["a", "b"])
  expect together.loaded == 130 and together.touched == Map.of_pairs([(1000, 100)])
}

test "a region that comes back unchanged doesn't count in the windows between" {
  before = window(1000, [("a", 50, 5)])
  windows = [before, window(100, []), window(1000, [("b", 40, 7)]), before]
  together = combine(windows, ["a", "b"])
  expect together.loaded == 50 and together.touched == Map.of_pairs([(1000, 7)])
}

test "regions that each fill the address space in turn can be combined" {
  most = 1 << 57
  windows = [window(100, [("a", most, most)]), window(100, [("b", most, most)])]
  expect combine(windows, ["a", "b"]).peak == most
}

test "a region that doesn't change takes no more room with each window" {
  var ledger = Ledger.new()
  for length_ms in [100, 1000, 100] { ledger.add(window(length_ms, [("a", 50, 0)])) }
  expect ledger.regions["a"].size == 1
}
