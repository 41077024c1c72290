// Compares the findings with a model that works straight from the spec's words, on the whole list
// of events.
import ./itemized { ItemizedPlaytest }
import ./recording { Event, Header, LastReading, Mark, Reading, What }
import ./region_rows { Rows }
import ./samples { window }

type Place = menu | cave
type State = unloaded | untouched | shrunk | light | heavy

// A sweep is a clear, and then windows and marks in any order.
type Step = mark(Place) | read(is_long: Bool, file: State, heap: State)

fn usage(region: Str, state: State) -> (Str, Int, Int) {
  match state {
    :unloaded => (region, 0, 0)
    :untouched => (region, 40, 0)
    :shrunk => (region, 20, 0)
    :light => (region, 30, 10)
    :heavy => (region, 50, 25)
  }
}

fn events_of(sweeps: [List<Step>]) -> List<What> {
  var events = List<What>()
  for sweep in sweeps {
    events.push(:clear)
    for step in sweep {
      events.push(match step {
        :mark(place) => :mark(Mark { scene: place.name })
        :read(is_long, file, heap) => :reading(window(if is_long { 1000 } else { 100 }, [
          usage("/file", file),
          usage("[heap]", heap),
          usage("/idle", :untouched),
        ]))
      })
    }
  }

  events
}

const tick_ms = 100

fn time_of(position: Int) -> Int { position / 2 * tick_ms }  // Times often tie.

fn scene_after(events: [What]) -> Text {
  if events.last_where(e => e is :mark(_)) is some(:mark(mark)) { mark.scene } else { "menu" }
}

// `scene` is the one that it began in.
data Window { scene: Text, from: Int, to: Int, is_valid: Bool, reading: Reading }

fn windows_of(events: [What]) -> List<Window> {
  var windows = List<Window>()
  for at, event in events {
    reading = match event {
      :reading(whole) => whole
      :last_reading(last) => Reading { window_ms: 0, memory: last.memory }
      else => continue
    }

    cleared = events[..at].find_last_where(e => e is :clear) else panic("a sweep has a clear")
    windows.push(Window {
      scene: scene_after(events[..cleared]),
      from: time_of(cleared),
      to: time_of(at),
      is_valid: event is :reading(_) and not events[cleared..at].any(e => e is :mark(_)),
      reading,
    })
  }

  windows
}

fn valid_readings(windows: [Window]) -> List<Reading> {
  windows.filter(w => w.is_valid).map(w => w.reading)
}

fn touched_in(reading: Reading) -> Int { reading.memory.regions.values().sum(u => u.touched) }

fn is_short(windows: [Reading]) -> Bool { windows.count(w => w.window_ms == 1000) < 2 }

fn model_cold(windows: [Reading]) -> Set<Text> {
  all: List<Text> = ["/file", "/idle", "[heap]"]
  Set.of(all.filter(name => {
    not is_short(windows) and windows.all(w => w.memory.regions.get(name)?.touched == 0)
  }))
}

fn names(cold: [ColdRegion]) -> Set<Text> { Set.of(cold.map(region => region.name)) }

fn check_scene(scene: SceneFindings, windows: [Reading], budget: Amount) {
  expect scene.touched == windows.map(w => touched_in(w)).max()
  expect scene.loaded == windows.map(w => w.memory.regions.values().sum(u => u.loaded)).max()
  expect scene.is_undersampled == is_short(windows)
  is_over = windows.any(w => touched_in(w) > budget)
  expect (scene.verdict is :over_budget) == is_over
  expect (scene.verdict is :within_budget) == (not is_over and not is_short(windows))
  expect names(scene.cold) == model_cold(windows)
  expect Set.of(scene.regions.map(region => region.name))
    == Set.of(windows.flat_map(w => w.memory.regions.keys()))
  expect scene.regions.map(region => (-region.loaded, region.name)).is_sorted()
  for region in scene.regions {
    expect region.loaded == windows.filter_map(w => w.memory.regions.get(region.name)?.loaded).max()
  }

  expect scene.curve.map(point => point.window_ms) == [100, 1000]
  for at, point in scene.curve {
    alike = windows.filter(w => w.window_ms == point.window_ms)
    expect point.windows == alike.size and point.touched == alike.map(w => touched_in(w)).max()
    for region in scene.regions {
      expect region.curve[at]
        == alike.filter_map(w => w.memory.regions.get(region.name)?.touched).max()
    }
  }
}

fn check_rows(rows: Rows, scene: SceneFindings, windows: [Reading], top: Int) {
  expect rows.own == scene.regions.first_items(top)
  expect (rows.rest is none) == (scene.regions.size <= top)
  rest = rows.rest else return
  var left_out = Set<Text>(), remainders = List<Reading>()
  for whole in windows {
    others = whole.memory.regions.filter((name, _) => rows.own.all(region => region.name != name))
    if others.is_empty() { continue }
    left_out.extend(others.keys())
    (loaded, touched) = (others.values().sum(u => u.loaded), others.values().sum(u => u.touched))
    remainders.push(window(whole.window_ms, [("rest", loaded, touched)]))
  }

  expect rest.count == left_out.size
  expect rest.loaded == remainders.map(w => w.memory.total.loaded).max()
  expect rest.curve == [100, 1000].map(
    length => remainders.filter(w => w.window_ms == length).map(w => w.memory.total.touched).max()
  )
}

fn check_coverage(scene: SceneFindings, windows: [Window], events: [What]) {
  marks = events.count(e => e == :mark(Mark { scene: scene.name }))
  expect scene.visits == marks + if scene.name == "menu" { 1 } else { 0 }
  var played_ms = 0, watched_ms = 0
  for at in 1..events.size {
    if scene_after(events[..at]) == scene.name { played_ms += time_of(at) - time_of(at - 1) }
  }

  valid = windows.filter(w => w.is_valid)
  for ms in 0..time_of(events.size) by tick_ms {
    if valid.any(w => w.from <= ms < w.to and ms < w.from + w.reading.window_ms) {
      watched_ms += tick_ms
    }
  }

  expect scene.played_ms == played_ms and scene.watched_ms == watched_ms
  expect scene.discarded_windows == windows.size - valid.size
  for point in scene.curve {
    alike = valid.filter(w => w.reading.window_ms == point.window_ms)
    expect point.lasted_ms == alike.map(w => w.to - w.from).max()
  }
}

fn check_cold_list(cold: [ColdRegion], windows: [Window]) {
  expect cold.map(region => (-region.loaded, region.name)).is_sorted()
  for region in cold {
    expect region.loaded
      == valid_readings(windows).map(w => w.memory.regions[region.name].loaded).min()
    expect region.touched_in_discarded == windows.any(
      w => not w.is_valid and (w.reading.memory.regions.get(region.name)?.touched else 0) > 0
    )
  }
}

test "the findings match the model" (
  sweeps: List<List<Step>>,
  at_stop: (State, State)?,
  limit: u8,
) {
  var events = events_of(sweeps)
  if at_stop is some((idle, heap)) and not sweeps.is_empty() {
    seen = window(0, [usage("/idle", idle), usage("[heap]", heap)]).memory
    events.push(:last_reading(LastReading { memory: seen }))
  }

  header = Header { program: "game", pid: 7, windows_ms: [100, 1000], first_scene: "menu" }
  var playtest = ItemizedPlaytest.new(header)
  for at, what in events { playtest.add(Event { at_ms: time_of(at), what }) }
  budget = Int(limit) % 11 * 5
  judged = playtest.judge(budget, 2)
  findings = judged.found

  all_windows = windows_of(events)
  has_cave = events.has(:mark(Mark { scene: "cave" }))
  expect findings.scenes.map(scene => scene.name).join(" ")
    == if has_cave { "menu cave" } else { "menu" }
  for scene in findings.scenes {
    own = all_windows.filter(w => w.scene == scene.name)
    check_scene(scene, valid_readings(own), budget)
    check_coverage(scene, own, events)
    check_cold_list(scene.cold, own)
    for top in 1..=3 {
      check_rows(judged.rows(scene, top), scene, valid_readings(own), top)
    }
  }

  check_cold_list(findings.cold_files, all_windows)
  check_cold_list(findings.cold_other, all_windows)
  windows = valid_readings(all_windows)
  expect names(findings.cold_files + findings.cold_other) == model_cold(windows)
  expect findings.cold_files.all(region => region.name != "[heap]")
  expect findings.cold_other.all(region => region.name == "[heap]")
  expect findings.is_over_budget() == windows.any(w => touched_in(w) > budget)
}
