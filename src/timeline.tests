test "a mark spoils every later window of its sweep, even if it names the same scene" {
  var timeline = Timeline.new("menu")
  timeline.clear()
  timeline.advance(100)
  expect timeline.read() == Span { scene: "menu", from: 0, to: 100, is_valid: true }
  timeline.mark(each("menu", "cave"))
  timeline.advance(300)
  expect timeline.read() == Span { scene: "menu", from: 0, to: 300, is_valid: false }
  expect not timeline.read().is_valid
}

test "within one millisecond, the order of a mark and a clear decides" {
  var timeline = Timeline.new("menu")
  timeline.clear()
  timeline.mark("cave")
  expect not timeline.read().is_valid
  timeline.clear()
  expect timeline.read() == Span { scene: "cave", from: 0, to: 0, is_valid: true }
}

test "events that are out of order are refused" {
  var timeline = Timeline.new("menu")
  expect timeline.read() fails Damaged { reason: "the flags were read before they were cleared" }
  timeline.advance(5)
  expect timeline.advance(4) fails Damaged { reason: "its time is before the last event's" }
}
