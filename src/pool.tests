import ./recording { LastReading, Mark, What }
import ./samples { window }
import ./sampling { Sampling }

// Each recording begins in the cave.
fn pool_of(recordings: [List<What>]) -> Pool {
  header = Header { program: "game", pid: 7, windows_ms: [100], first_scene: "cave" }
  var pool = Pool.new()
  for events in recordings {
    var timeline = pool.begin(header)
    for what in events { pool.add(edit timeline, Event { at_ms: 0, what }) }
  }

  pool
}

fn mark(scene: Str) -> What { :mark(Mark { scene }) }

fn reading(loaded: Int, touched: Int) -> What { :reading(window(100, [("a", loaded, touched)])) }

fn spare_size(pool: Pool, scene: Str) -> Int? {
  pool.scenes[scene].spare(Sampling { longest_ms: 100, min_windows: 2 }).get("a")
}

test "visits that are each too short can make a file spare, at the least that was loaded" {
  first: List<What> = [:clear, reading(30, 0), :end]
  expect spare_size(pool_of([first]), "cave") is none
  expect spare_size(pool_of([first, [:clear, reading(20, 0)]]), "cave") == 20
}

test "a file isn't spare in a scene where another tester used it, or didn't have it" {
  cold: List<What> = [:clear, reading(30, 0), :clear, reading(30, 0)]
  other: List<What> = each(
    [reading(30, 1)],
    [reading(0, 0)],
    [mark("shop"), reading(30, 1)],
    [:last_reading(LastReading { memory: window(0, [("a", 30, 1)]).memory })],
  )
  first = [mark("shop")] + cold + [mark("cave")] + cold + [:end]
  second = [What.clear] + other
  pool = pool_of(each([first, second], [second, first]))
  expect spare_size(pool, "cave") is none and spare_size(pool, "shop") == 30
}

test "idle memory goes by the valid windows that had the file" {
  events: List<What> = [:clear, reading(50, 45), reading(0, 0), reading(20, 0)]
  pool = pool_of([events + [mark("cave"), reading(90, 90)]])
  expect pool.scenes["cave"].files["a"].idle == 5 and pool.scenes["cave"].loaded == [50, 0, 20]
}
