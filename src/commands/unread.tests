// The windows that were never read, as `report` and `plan` show them.
import json
import server/scenarios { run_command, write_file }
import ../main { with_machine }
import ./outcomes { printed, report_on }
import ./recordings { Place, Regions, play }

with scenarios

fn boss_touching(boss: Int, heap: Int = 10) -> Regions {
  [("[heap]", 64, heap), ("/game/boss.pak", 24, boss)]
}

fn calm() -> Regions { boss_touching(0) }

test "a window that the game's exit left unread is shown, and changes nothing else" {
  played = play("cave").sweeps(3, calm()).clear().at(3700).end()
  with_machine(() => {
    expect report_on(played) == printed("reports/game-exited.txt")
    expect run_command("plan run --memory 70M --json") == printed("plans/game-exited.json")
  })
}

test "a plan adds up the unread windows, and notes them after unmeasured memory" {
  cave = play("cave", [100, 1000])
  ann = cave.sweeps(3, calm(), unmeasured: 16)
    .clear()
    .read(calm(), 100)
    .at(3400)
    .mark("forest")
    .sweeps(3, boss_touching(4))
    .clear()
    .read(calm(), 100)
    .at(6800)
    .read_last(calm())
    .end()
  bo = cave.sweeps(1, calm()).clear().read(calm(), 100).at(1700).end()
  with_machine(() => {
    write_file("ann", ann)
    write_file("bo", bo)
    expect run_command("plan {each("ann bo", "bo ann")} --memory 70M")
      == printed("plans/unread.txt", 1)
  })
}

test "a discarded reading of any length, or a last one, leaves no window unread" {
  menu = play("menu", [100, 1000]).sweeps(3, calm()).clear()
  cave = menu.at(3050).mark("cave").read(boss_touching(24), 100).sweeps(3, calm()).clear()
  played = cave.at(6100).read_last(calm()).end()
  with_machine(() => {
    expect report_on(played, "--json") == printed("reports/all-read.json")
  })
}

test "an unread window counts once, for the scene in which it began" {
  loading = play("menu", [100, 1000]).sweeps(3, calm()).mark("loading").clear()
  boss = loading.at(3050).mark("door").at(3060).mark("boss")
  played = boss.at(3100).clear().read(boss_touching(24, heap: 30), 100).at(3900).end()
  with_machine(() => { expect report_on(played) == printed("reports/unread.txt", 1) })
}

test "the open window of a recording that was cut short isn't unread, though an earlier one is" {
  cut = play("cave", [100, 1000]).sweeps(3, calm()).clear().at(3050).mark("cave")
  played = cut.at(3100).clear().read(calm(), 100).cut_short()
  with_machine(() => {
    expect report_on(played, "--json")
      == printed("reports/unread-and-cut-short.json", 3, ["the recording was cut short"])
  })
}

type Step = mark(Place) | short_window | long_window
type Steps = List<Step> where it.size <= 3
type Close = cut_short | end | last_reading

// Each sweep is a clear and then its steps.
data Run { sweeps: List<Steps>, close: Close } where sweeps.size <= 4
type Runs = List<Run> where 1 <= it.size <= 3

fn Run.recording(self, start_ms: Int) -> Text {
  var played = play("menu", [1000, 100]).at(start_ms).mark("menu")
  for steps in @sweeps {
    played = played.clear()
    for step in steps {
      played = match step {
        :mark(place) => played.mark(place.name)
        :short_window => played.read([], 100)
        :long_window => played.read([])
      }
    }
  }

  if @close is :last_reading and not @sweeps.is_empty() { played = played.read_last([]) }
  if @close is :cut_short { played.cut_short() } else { played.end() }
}

// Lists the scene in which each unread window began.
fn Run.unread_scenes(self) -> List<Text> {
  var unread = List<Text>(), scene = Place.menu
  for at, steps in @sweeps {
    first_mark = steps.find_where(step => step is :mark(_)) else steps.size
    was_read = steps.has(:long_window) or steps[first_mark..].has(:short_window)
    if not was_read and (at < @sweeps.size - 1 or @close is :end) { unread.push(scene.name) }
    if steps.last_where(step => step is :mark(_)) is some(:mark(place)) { scene = place }
  }

  unread
}

fn expect_unread(command: Str, unread_scenes: [Text]) {
  found = json.parse(run_command("{command} --json").stdout)
  counts = found.at("scenes")
    .items()
    .map(scene => { (scene.at("name").text(), scene.at("unread_windows").int()) })

  expect counts.sum(((_, count)) => count) == unread_scenes.size
  for (name, count) in counts { expect count == unread_scenes.count(scene => scene == name) }
}

test "each window that's over was read, or is shown as unread in its own scene" (played: Runs) {
  with_machine(() => {
    for at, run in played {
      write_file("./{at}", run.recording(start_ms: at))  // They mustn't have the same bytes.
      expect_unread("report {at} -b 1M", run.unread_scenes())
    }

    files = List.filled_by(played.size, at => "{at}").join(" ")
    expect_unread("plan {files} --memory 1M", played.flat_map(run => run.unread_scenes()))
  })
}
