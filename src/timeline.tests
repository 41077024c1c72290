import ./recording { Mark }
import ./samples { window }

fn in_menu() -> Timeline {
  Timeline.new(Header { program: "game", pid: 7, windows_ms: [100], first_scene: "menu" })
}

fn Timeline.at(edit self, at_ms: Millis, what: What) { _ = @add(Event { at_ms, what }) }

// Returns the span of a window that ends at this time, and whether it's valid.
fn Timeline.read(edit self, at_ms: Millis) -> (Span, Bool) {
  event = Event { at_ms, what: :reading(window(100, [])) }
  match @add(event) {
    :valid(span, _) => (span, true)
    :discarded(span, _) => (span, false)
    else => panic("a reading ends a window")
  }
}

test "a mark spoils every later window of its sweep, even if it names the same scene" {
  var timeline = in_menu()
  timeline.at(0, :clear)
  expect timeline.read(100) == (Span { scene: "menu", from: 0, to: 100 }, true)
  timeline.at(100, :mark(Mark { scene: each("menu", "cave") }))
  expect timeline.read(300) == (Span { scene: "menu", from: 0, to: 300 }, false)
  expect not timeline.read(300).1
}

test "within one millisecond, the order of a mark and a clear decides" {
  var timeline = in_menu()
  timeline.at(0, :clear)
  timeline.at(0, :mark(Mark { scene: "cave" }))
  expect not timeline.read(0).1
  timeline.at(0, :clear)
  expect timeline.read(0) == (Span { scene: "cave", from: 0, to: 0 }, true)
}

test "events that are out of order are refused" {
  var timeline = in_menu()
  expect timeline.read(0) fails Damaged { reason: "the flags were read before they were cleared" }
  timeline.at(5, :clear)
  expect timeline.at(4, :end) fails Damaged { reason: "its time is before the last event's" }
}
