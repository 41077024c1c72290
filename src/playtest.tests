import ./recording { LastReading, Mark, What }
import ./samples { window }
import ./timeline { Damaged }

fn play(events: [(Millis, What)]) -> Playtest {
  var playtest =
    Playtest.new(Header { program: "game", pid: 7, windows_ms: [100, 1000], first_scene: "menu" })
  for (at_ms, what) in events { _ = playtest.add(Event { at_ms, what }) }
  playtest
}

fn heap(window_ms: Millis, touched: Int) -> What {
  :reading(window(window_ms, [("[heap]", 100, touched)]))
}

test "a window that crosses a scene change counts toward neither scene, and visits are pooled" {
  playtest = play([
    (0, :clear),
    (110, heap(100, 10)),
    (500, :mark(Mark { scene: "cave" })),
    (510, heap(1000, 99)),
    (520, :clear),
    (630, heap(100, 30)),
    (1550, heap(1000, 40)),
    (1600, :mark(Mark { scene: "menu" })),
    (1600, :clear),
    (1720, heap(100, 5)),
    (1800, :end),
  ])
  (menu, cave) = (playtest.scenes["menu"], playtest.scenes["cave"])
  expect (menu.tally.total.peak, cave.tally.total.peak, playtest.whole.total.peak) == (10, 40, 40)
  expect (menu.visits, menu.played_ms, menu.watched_ms, menu.discarded) == (2, 700, 200, 1)
  expect (cave.visits, cave.played_ms, cave.watched_ms, cave.discarded) == (1, 1100, 1000, 0)
  expect menu.lasted_ms == Map.of_pairs([(100, 120)])
  expect menu.touched_in_discarded.keys() == ["[heap]"] and playtest.timeline.has_ended
}

fn on_gpu(amount: Amount) -> What {
  var reading = window(100, [("[heap]", 100, 0)])
  reading.memory.add_unmeasured(amount)
  :reading(reading)
}

test "a scene's unmeasured memory is the most that one of its valid windows had" {
  playtest = play([
    (0, :clear),
    (100, on_gpu(20)),
    (200, on_gpu(70)),
    (300, on_gpu(30)),
    (350, :mark(Mark { scene: "menu" })),
    (400, on_gpu(90)),
  ])
  expect playtest.scenes["menu"].unmeasured == 70
}

test "events that no recorder writes are refused" {
  expect play([(0, :clear), (5, heap(5, 0))]) fails Damaged { .. }
  expect play([(0, :last_reading(LastReading { memory: Snapshot.new() }))]) fails Damaged { .. }
  expect play([(0, :end), (5, :clear)]) fails Damaged { .. }
}
