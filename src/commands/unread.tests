// The windows that were never read, as `report` and `plan` show them.
import json
import server/scenarios { CommandResult, run_command, write_file }
import ../recording { LastReading, Mark, What }
import ./kernel { with_game }
import ./outcomes { expected_plan, expected_report, not_judged, report_on }
import ./recordings {
  Place, Regions, enter, in_mib, lines_at, lines_from, mib, recording_of, steady, two_length_sweeps,
}

with scenarios

fn boss_touching(boss: Int, heap: Int = 10) -> Regions {
  [("[heap]", 64, heap), ("/game/boss.pak", 24, boss)]
}

fn boss_sweeps(count: Size, boss: Int = 0) -> List<What> {
  two_length_sweeps(count, boss_touching(boss), boss_touching(boss))
}

// A sweep as far as its window of 100ms.
fn half_sweep(regions: Regions = boss_touching(0)) -> List<What> {
  [:clear, :reading(in_mib(regions, 100))]
}

fn stop_at(at_ms: Int) -> Text {
  lines_at(at_ms, [:last_reading(LastReading { memory: in_mib(boss_touching(0)).memory }), :end])
}

test "a window that the game's exit left unread is shown, and changes nothing else" {
  played = recording_of(steady(3, boss_touching(0)) + [:clear], "cave") + lines_at(3700, [:end])
  with_game(() => {
    expect report_on(played)
      == CommandResult { exit_code: 0, stdout: expected_report("game-exited.txt") }
    expect run_command("plan run --memory 70M --json") == expected_plan("game-exited.json")
  })
}

test "a plan adds up the unread windows, and notes them after unmeasured memory" {
  var on_gpu = boss_sweeps(3)
  for edit event in on_gpu {
    if edit event is :reading(reading) { reading.memory.add_unmeasured(16 * mib) }
  }

  ann = recording_of(on_gpu + half_sweep(), "cave", [100, 1000])
    + lines_from(3400, enter("forest") + boss_sweeps(3, boss: 4) + half_sweep())
    + stop_at(6800)
  bo = recording_of(boss_sweeps(1) + half_sweep(), "cave", [100, 1000]) + lines_at(1700, [:end])
  with_game(() => {
    write_file("ann", ann)
    write_file("bo", bo)
    expect run_command("plan {each("ann bo", "bo ann")} --memory 70M")
      == expected_plan("unread.txt", 1)
  })
}

test "a discarded reading of any length, or a last one, leaves no window unread" {
  played = recording_of(boss_sweeps(3) + [:clear], "menu", [100, 1000])
    + lines_at(3050, enter("cave") + [:reading(in_mib(boss_touching(24), 100))])
    + lines_from(3050, boss_sweeps(3) + [:clear])
    + stop_at(6100)
  with_game(() => {
    expect report_on(played, "--json")
      == CommandResult { exit_code: 0, stdout: expected_report("all-read.json") }
  })
}

test "an unread window counts once, for the scene in which it began" {
  played = recording_of(boss_sweeps(3) + enter("loading") + [:clear], "menu", [100, 1000])
    + lines_at(3050, enter("door"))
    + lines_at(3060, enter("boss"))
    + lines_from(3100, half_sweep(boss_touching(24, heap: 30)))
    + lines_at(3900, [:end])
  with_game(() => {
    expect report_on(played)
      == CommandResult { exit_code: 1, stdout: expected_report("unread.txt") }
  })
}

test "the open window of a recording that was cut short isn't unread, though an earlier one is" {
  played = recording_of(boss_sweeps(3) + [:clear], "cave", [100, 1000])
    + lines_at(3050, enter("cave"))
    + lines_from(3100, half_sweep())
  with_game(() => {
    expect report_on(played, "--json")
      == not_judged("unread-and-cut-short.json", ["the recording was cut short"])
  })
}

type Step = mark(Place) | short_window | long_window
type Steps = List<Step> where it.size <= 3
type Close = cut_short | end | last_reading

// Each sweep is a clear and then its steps.
data Run { sweeps: List<Steps>, close: Close } where sweeps.size <= 4
type Runs = List<Run> where 1 <= it.size <= 3

fn Run.events(self) -> List<What> {
  var events = List<What>()
  for steps in @sweeps {
    events.push(:clear)
    for step in steps {
      events.push(match step {
        :mark(place) => :mark(Mark { scene: place.name })
        :short_window => :reading(in_mib([], 100))
        :long_window => :reading(in_mib([]))
      })
    }
  }

  if @close is :last_reading and not @sweeps.is_empty() {
    events.push(:last_reading(LastReading { memory: in_mib([]).memory }))
  }

  if @close is not :cut_short { events.push(:end) }
  events
}

// Lists the scene in which each unread window began.
fn Run.unread_scenes(self) -> List<Text> {
  var unread = List<Text>(), scene = Place.menu
  for at, steps in @sweeps {
    first_mark = steps.find_where(step => step is :mark(_)) else steps.size
    was_read = steps.has(:long_window) or steps[first_mark..].has(:short_window)
    if not was_read and (at < @sweeps.size - 1 or @close is :end) { unread.push(scene.name) }
    if steps.last_where(step => step is :mark(_)) is some(:mark(place)) { scene = place }
  }

  unread
}

fn expect_unread(command: Str, unread_scenes: [Text]) {
  found = json.parse(run_command("{command} --json").stdout)
  counts = found.at("scenes")
    .items()
    .map(scene => { (scene.at("name").text(), scene.at("unread_windows").int()) })

  expect counts.sum(((_, count)) => count) == unread_scenes.size
  for (name, count) in counts { expect count == unread_scenes.count(scene => scene == name) }
}

test "each window that's over was read, or is shown as unread in its own scene" (played: Runs) {
  with_game(() => {
    for at, run in played {
      // The recordings mustn't have the same bytes.
      write_file(
        "./{at}",
        recording_of([], "menu", [1000, 100]) + lines_at(at, enter("menu") + run.events()),
      )
      expect_unread("report {at} -b 1M", run.unread_scenes())
    }

    files = List.filled_by(played.size, at => "{at}").join(" ")
    expect_unread("plan {files} --memory 1M", played.flat_map(run => run.unread_scenes()))
  })
}
