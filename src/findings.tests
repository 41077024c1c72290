// Compares the findings with a model that works straight from the spec's words, on the whole list
// of events.
import ./recording { Event, Header, Mark, Reading, What }
import ./samples { window }

type Place = menu | cave
type State = unloaded | untouched | light | heavy

// A sweep is a clear, and then windows and marks in any order.
type Step = mark(Place) | read(is_long: Bool, file: State, heap: State)

fn usage(region: Str, state: State) -> (Str, Int, Int) {
  match state {
    :unloaded => (region, 0, 0)
    :untouched => (region, 40, 0)
    :light => (region, 30, 10)
    :heavy => (region, 50, 25)
  }
}

fn events_of(sweeps: [List<Step>]) -> List<What> {
  var events = List<What>()
  for sweep in sweeps {
    events.push(:clear)
    for step in sweep {
      events.push(match step {
        :mark(place) => :mark(Mark { scene: place.name })
        :read(is_long, file, heap) => :reading(window(if is_long { 1000 } else { 100 }, [
          usage("/file", file),
          usage("[heap]", heap),
          usage("/idle", :untouched),
        ]))
      })
    }
  }

  events
}

// Returns the windows that cross no mark, each with its scene.
fn valid_windows(events: [What]) -> List<(Text, Reading)> {
  var valid = List<(Text, Reading)>()
  for at, event in events {
    :reading(reading) = event else continue
    cleared = events[..at].find_last_where(e => e is :clear) else panic("a sweep has a clear")
    if events[cleared..at].any(e => e is :mark(_)) { continue }
    scene = if events[..at].last_where(e => e is :mark(_)) is some(:mark(mark)) {
      mark.scene
    } else {
      "menu"
    }

    valid.push((scene, reading))
  }

  valid
}

fn touched_in(reading: Reading) -> Int { reading.memory.regions.values().sum(u => u.touched) }

fn is_short(windows: [Reading]) -> Bool { windows.count(w => w.window_ms == 1000) < 2 }

fn model_cold(windows: [Reading]) -> Set<Text> {
  all: List<Text> = ["/file", "/idle", "[heap]"]
  Set.of(all.filter(name => {
    not is_short(windows) and windows.all(w => w.memory.regions.get(name)?.touched == 0)
  }))
}

fn names(cold: [ColdRegion]) -> Set<Text> { Set.of(cold.map(region => region.name)) }

fn check_scene(scene: SceneFindings, windows: [Reading], budget: Amount) {
  expect scene.touched == windows.map(w => touched_in(w)).max()
  expect scene.loaded == windows.map(w => w.memory.regions.values().sum(u => u.loaded)).max()
  expect scene.is_undersampled == is_short(windows)
  is_over = windows.any(w => touched_in(w) > budget)
  expect (scene.verdict is :over_budget) == is_over
  expect (scene.verdict is :within_budget) == (not is_over and not is_short(windows))
  expect names(scene.cold) == model_cold(windows)
  expect Set.of(scene.regions.map(region => region.name))
    == Set.of(windows.flat_map(w => w.memory.regions.keys()))
  expect scene.curve.map(point => point.window_ms) == [100, 1000]
  for at, point in scene.curve {
    alike = windows.filter(w => w.window_ms == point.window_ms)
    expect point.windows == alike.size and point.touched == alike.map(w => touched_in(w)).max()
    for region in scene.regions {
      expect region.curve[at]
        == alike.filter_map(w => w.memory.regions.get(region.name)?.touched).max()
    }
  }
}

test "the findings match the model" (sweeps: List<List<Step>>, limit: u8) {
  events = events_of(sweeps)
  var playtest =
    Playtest.new(Header { program: "game", pid: 7, windows_ms: [100, 1000], first_scene: "menu" })
  for at, what in events { playtest.add(Event { at_ms: at / 2, what }) }  // Times often tie.
  budget = Int(limit) % 11 * 5
  findings = judge(playtest, budget, 2)

  valid = valid_windows(events)
  has_cave = events.has(:mark(Mark { scene: "cave" }))
  expect findings.scenes.map(scene => scene.name).join(" ")
    == if has_cave { "menu cave" } else { "menu" }
  for scene in findings.scenes {
    check_scene(scene, valid.filter(pair => pair.0 == scene.name).map(pair => pair.1), budget)
  }

  windows = valid.map(pair => pair.1)
  expect names(findings.cold_files + findings.cold_other) == model_cold(windows)
  expect findings.cold_files.all(region => region.name != "[heap]")
  expect findings.cold_other.all(region => region.name == "[heap]")
  expect findings.is_over_budget() == windows.any(w => touched_in(w) > budget)
}
