import json
import ./samples { window }

const two_long = Sampling { longest_ms: 1000, min_windows: 2 }

fn tally_of(windows: [Reading]) -> Tally {
  var tally = Tally.new()
  for each_window in windows { tally.add(each_window) }
  tally
}

test "regions that peak in different windows aren't added up" {
  tally = tally_of([
    window(1000, [("a", 100, 90), ("b", 100, 10)]),
    window(1000, [("a", 100, 10), ("b", 100, 80)]),
  ])
  expect tally.total.peak == 100
  expect tally.regions["a"].peak == 90 and tally.regions["b"].peak == 80
  expect tally.verdict(100, two_long) == :within_budget
  expect tally.verdict(99, two_long) == :over_budget
}

test "a region is cold only if every window had it loaded and untouched" {
  tally = tally_of([
    window(1000, [("cold", 80, 0), ("once", 50, 0), ("reloaded", 50, 0)]),
    window(100, [("cold", 60, 0), ("once", 50, 1), ("late", 50, 0)]),
    window(1000, [("cold", 70, 0), ("once", 50, 0), ("reloaded", 50, 0), ("late", 50, 0)]),
  ])
  expect tally.cold(two_long) == Map.of_pairs([("cold", 60)])
}

// No recorder lists such a region, but a recording that does can be read.
test "a region with nothing loaded isn't cold" {
  memory = json.decode<Snapshot>(`{"regions":{"a":{"loaded":0,"touched":0}}}`)
  empty = Reading { window_ms: 1000, memory }
  expect tally_of([empty, empty]).cold(two_long).is_empty()
}

test "a short scene has nothing cold and can't pass, however many short windows it has" {
  short = window(100, [("a", 100, 50), ("idle", 100, 0)])
  tally = tally_of([short, short, short, Reading { ..short, window_ms: 1000 }])
  expect tally.is_undersampled(two_long) and tally.cold(two_long).is_empty()
  expect tally.verdict(50, two_long) == :unknown and tally.verdict(49, two_long) == :over_budget
}

test "no windows show nothing" {
  expect Tally.new().cold(two_long).is_empty() and Tally.new().verdict(0, two_long) == :unknown
}
