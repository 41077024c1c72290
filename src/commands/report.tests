// `report`: its exit codes, what it prints and what it refuses.
import json
import server/scenarios { CommandResult, run_command, start_command, wait, write_file }
import ../main { with_machine }
import ../memory { Usage }
import ../samples { mapping }
import ./kernel { with_game }
import ./outcomes { error_lines, printed, refusal, report_on }
import ./recordings { Place, Play, Regions, in_mib, mib, play, sample_recording }
import ./tester { finish, start_recording, verdicts }

with scenarios

// It has spaces only for the reader's sake.
const sample_report: Str = embed "../golden/report.json"

test "report exits with 1 just when a scene is over the budget" {
  with_game(() => {
    recorder = start_recording()
    wait(1.5s)
    finish(recorder)
    expect run_command("report run --budget 1M").exit_code == 3
    over = run_command("report run --budget 1048575 --json")
    expect over.exit_code == 1
    expect json.parse(over.stdout).at("scenes").item(0).at("verdict").text() == "over_budget"
  })
}

// The game has a heap of 64 MiB, and an unused movie.
fn heap(touched_mib: Int) -> Regions { [("[heap]", 64, touched_mib), ("/game/movies.pak", 32, 0)] }

// The menu's fullest window touches exactly the budget.
fn full_menu() -> Play {
  play().sweeps(1, heap(4)).sweeps(1, heap(40)).sweeps(1, heap(5))
}

test "a recording with an undersampled scene doesn't pass" {
  with_machine(() => {
    played = full_menu().mark("boss").sweeps(2, heap(30)).end()
    expect report_on(played) == printed("reports/short-boss.txt", 3, ["undersampled: boss"])
  })
}

test "a zero byte doesn't get an over-budget recording passed" {
  with_machine(() => {
    played = full_menu().mark("boss").sweeps(3, heap(60)).end()
    expect report_on(played).exit_code == 1
    expect report_on(played.replace("mark", "m\u{0}rk"), "--json")
      == printed("reports/zero-byte.json", 3, ["the recording was cut short"])
  })
}

test "a recording with no windows doesn't pass" {
  with_machine(() => {
    expect report_on(play().end(), "--json")
      == printed("reports/no-windows.json", 3, ["undersampled: menu", "no scene was judged"])
    expect report_on(play().end(), "--json --allow-short menu")
      == printed("reports/no-windows.json", 3, ["no scene was judged"])
  })
}

test "short scenes can be excused, and so can one that wasn't played" {
  with_machine(() => {
    var cave = full_menu().mark("loading").sweeps(1, heap(9)).mark("cave")
    for touched_mib in 20..=22 { cave = cave.sweeps(1, heap(touched_mib)) }
    played = cave.mark("credits").end()
    expect report_on(played, "--allow-short loading --allow-short credits --allow-short pause")
      == printed("reports/excused.txt")
  })
}

test "only the scene of exactly that name is excused" {
  with_machine(() => {
    played = full_menu().mark("loading").sweeps(1, heap(9)).mark("loading2").sweeps(1, heap(9))
    expect report_on(played.end(), "--json --allow-short loading")
      == printed("reports/similar-name.json", 3, ["undersampled: loading2"])
  })
}

test "excused scenes don't pass by having enough windows between them" {
  with_machine(() => {
    played = play().sweeps(2, heap(4)).mark("loading").sweeps(2, heap(9)).end()
    expect report_on(played, "--json --allow-short menu --allow-short loading")
      == printed("reports/all-short.json", 3, ["no scene was judged"])
  })
}

test "an excused scene can be over the budget, even in a recording that was cut short" {
  with_machine(() => {
    played = full_menu().mark("loading").sweeps(1, heap(41)).cut_short()
    expect report_on(played, "--json --allow-short loading")
      == printed("reports/short-and-over.json", 1)
  })
}

test "an undersampled scene is named in full, and escaped as in the report" {
  long_name = "cave".repeat(500)
  (name, shown) = each(
    ("dark cave", "dark cave"),
    ("a\nb\u{1b}[31m\u{10fee8}", `a\x0ab\x1b[31m\x{e8}`),
    (`{"a`, `\x7b"a`),
    (long_name[..], long_name[..]),
  )
  with_machine(() => {
    outcome = report_on(play().sweeps(3, heap(4)).mark(name).end())
    expect outcome.stderr == "touched: undersampled: {shown}\n"
    expect outcome.stdout.contains("\n== {shown}: undersampled ==\n")
  })
}

type WindowCount = Int where 0 <= it <= 4
type Visits = List<(Place, WindowCount)> where it.size <= 4

test "the exit code and the reasons for it match a model" (
  visits: Visits,
  over_in: Place?,
  excused: List<Place>,
  is_complete: Bool,
) {
  var played = play(), windows = Map.of_pairs([(Place.menu, 0)])
  for (place, count) in visits {
    played = played.mark(place.name).sweeps(count, heap(if over_in == place { 41 } else { 40 }))
    windows.get_or_insert(place, 0) += count
  }

  var reasons = List<Text>()
  if not is_complete { reasons.push("the recording was cut short") }
  for place, count in windows {
    if count < 3 and not excused.has(place) { reasons.push("undersampled: {place.name}") }
  }

  if windows.all((_, count) => count < 3) { reasons.push("no scene was judged") }
  is_over = windows.any((place, count) => over_in == place and count > 0)
  with_machine(() => {
    options = excused.map(place => "--allow-short {place.name}").join(" ")
    outcome = report_on(if is_complete { played.end() } else { played.cut_short() }, options)
    expect outcome.exit_code == if is_over { 1 } else if reasons.is_empty() { 0 } else { 3 }
    expect outcome.stderr == if is_over { "" } else { error_lines(reasons) }
  })
}

test "an unfinished last line is left out, even if it's a whole event" {
  played = play().sweeps(4, heap(10)).cut_short().trim_suffix("\n")
  reasons: List<Text> = ["the recording was cut short", "undersampled: menu", "no scene was judged"]
  with_machine(() => {
    expect report_on(played, "--min-windows 4")
      == printed("reports/unfinished-line.txt", 3, reasons)
  })
}

fn large_game(heap_mib: Int, pool_mib: Int = 0, boss_mib: Int = 0) -> Regions {
  [
    ("[heap]", 6144, heap_mib),
    ("/game/movies.pak", 2048, 0),
    ("/memfd:pool", 512, pool_mib),
    ("/game/boss.pak", 256, boss_mib),
    ("[anon 7f00]", 64, 0),
  ]
}

test "discarded windows that are over the budget only warn, and only in their own scene" {
  first = play("cave").sweeps(2, large_game(4608), unmeasured: 1536).clear().at(2300)
  shop = first.mark("shop").read(large_game(5000, boss_mib: 256)).sweeps(3, large_game(1024))
  again = shop.mark("cave").sweeps(1, large_game(3072)).clear().at(6700)
  with_machine(() => {
    write_file("run", again.read_last(large_game(6000, pool_mib: 8)).end())
    expect run_command("report run --budget 4.5G") == printed("reports/discarded-warnings.txt")
  })
}

test "shared memory isn't a file, and a file that one scene loads isn't cold throughout" {
  menu: Regions = [
    ("[heap]", 64, 10),
    ("/dev/shm/pool", 16, 0),
    ("/SYSV0000", 16, 0),
    ("/devkit/a.pak", 8, 0),
  ]
  played = play().sweeps(1, menu).mark("cave").sweeps(1, menu + [("/game/cave.pak", 24, 0)]).end()
  with_machine(() => {
    expect report_on(played, "--min-windows 1 --json") == printed("reports/shared-memory.json")
  })
}

// The recording is written out too, since a later release has to read today's recordings.
test "the JSON report has every member, with null for what no valid window measured" {
  with_machine(() => {
    write_file("run", sample_recording)
    found = run_command("report run -b 500 --min-windows 1 --top 1 --json")
    expect found
      == CommandResult { exit_code: 1, stdout: sample_report.words().list().join("") + "\n" }
  })
}

test "files whose names differ only in bytes that aren't UTF-8 are told apart" {
  with_game(() => {
    text = mapping("1000", "/game/Y.pak", 8, 8) + mapping("2000", "/game/Z.pak", 2048, 0)
    write_file("/proc/7/smaps", text.bytes.replace("Y", [0x90]).replace("Z", [0x8a]))
    recorder = start_recording()
    wait(3.5s)
    finish(recorder)
    report = run_command("report run -b 1M --min-windows 1").stdout
    expect report.contains("Files cold throughout:\n  2.0 MiB  /game/\\x\{8a}.pak\n")
    expect report.contains("8.0 KiB  /game/\\x\{90}.pak\n")
  })
}

test "scenes whose names differ only in bytes that aren't UTF-8 are told apart" {
  with_game(() => {
    recorder = start_command("record 7 -o run -w 1s", piped_input: [0xe8, 10, 0xe9, 10])
    expect recorder.wait_for_exit(1s) == 0
    expect verdicts().size == 3
    report = run_command("report run -b 1M").stdout
    expect report.contains(each(`== \x{e8}: `, `== \x{e9}: `, "\n\\x\{e8}  ", "\n\\x\{e9}  "))
  })
}

test "a list shows 15 regions, unless --top says otherwise" {
  with_game(() => {
    write_file(
      "/proc/7/smaps",
      List.filled_by(20, n => mapping("{n}000", "/{n}.pak", 4, 4)).join(""),
    )
    recorder = start_recording()
    wait(1.5s)
    finish(recorder)
    expect run_command("report run -b 1M").stdout
      .ends_with("\n  20.0 KiB  20.0 KiB   -  5 more regions\n")
    expect run_command("report run -b 1M --top 2").stdout
      .ends_with("\n  72.0 KiB  72.0 KiB   -  18 more regions\n")
  })
}

test "a report that can't be printed is an error, and not a verdict" {
  with_machine(() => {
    write_file("run", sample_recording)
    reporter = start_command("report run -b {each(500, 600)}", has_piped_output: true)
    reporter.close_output()
    expect reporter.wait_for_exit(1s) == 2 and reporter.stderr().contains("report is incomplete")
  })
}

test "report refuses a missing or damaged recording, and a bad budget" {
  with_machine(() => {
    expect run_command("report run -b 1M") == refusal("run: no such file or folder")
    write_file("run", "")
    expect run_command("report run -b 1M") == refusal("run: line 1: it isn't a recording")
    write_file("run", concat([
      `{"program":"game","pid":7,"windows_ms":[100],"first_scene":"menu"}`,
      "\n",
      `{"at_ms":9,"what":{"type":"clear"}}`,
      "\n",
      `{"at_ms":8,"what":{"type":"end"}}`,
      "\n",
    ]))
    expect run_command("report run -b 1M")
      == refusal("run: line 3: its time is before the last event's")
    expect run_command("report run -b lots").stderr.contains("has to be a size")
  })
}

test "report refuses a reading whose regions don't add up to its total" {
  played = play().sweeps(1, heap(10)).sweeps(1, heap(9)).sweeps(1, heap(10)).end()
  with_machine(() => {
    expect report_on(played.replace("{9 * mib}},\"/game", "{10 * mib}},\"/game"))
      == refusal(`run: line 5: "what.memory": breaks a rule on "total" and "regions"`)
  })
}

fn forest_touching(heap_mib: Int, level_mib: Int, music_mib: Int) -> Regions {
  [
    ("[heap]", 64, heap_mib),
    ("/game/movies.pak", 32, 0),
    ("/game/level.pak", 16, level_mib),
    ("/game/music.pak", 8, music_mib),
  ]
}

fn forest() -> Play {
  play("forest", [100, 1000]).sweeps(3, forest_touching(20, 6, 3), short: forest_touching(10, 2, 1))
}

test "a table ends with a row for any regions that it leaves out, and the JSON has none" {
  (options, name) = each(
    ("--top 1", "top-1.txt"),
    ("--top 3", "top-3.txt"),
    ("--top 4", "top-4.txt"),
    ("--top 9223372036854775807", "top-4.txt"),
    ("--top 1 --json", "top-1.json"),
  )
  with_machine(() => {
    expect report_on(forest().end(), options) == printed("reports/{name}")
  })
}

test "the last row stays last when it's the largest, and isn't labelled cold" {
  files: Regions = [("/game/a.pak", 60, 0), ("/game/b.pak", 60, 0), ("/game/c.pak", 50, 0)]
  with_machine(() => {
    expect report_on(play().sweeps(3, files + [("[heap]", 64, 5)]).end(), "--top 2")
      == printed("reports/cold-rest.txt")
  })
}

test "the last row goes by just its own scene's valid windows" {
  var brief = in_mib(forest_touching(30, 12, 0)[..3], 100)
  brief.memory.add("/game/music.pak", Usage { loaded: 8 * mib, touched: mib / 2 })
  crossed = forest_touching(40, 16, 8) + [("/game/end.pak", 4, 4)]
  loading = forest().mark("loading").clear().add(:reading(brief))
  played = loading.mark("credits").at(4000).read(crossed).end()
  with_machine(() => {
    expect report_on(played, "--top 2") == printed("reports/short-rest.txt", 1)
  })
}

test "the last row has no amount for a length whose windows had none of its regions" {
  later: Regions = [("[heap]", 64, 20), ("/game/a.pak", 4, 4), ("/game/b.pak", 2, 1)]
  played = play("cave", [100, 1000]).sweeps(3, later, short: [("[heap]", 64, 10)]).end()
  with_machine(() => {
    expect report_on(played, "--top 1") == printed("reports/late-rest.txt")
  })
}

test "the last row doesn't add up regions that were loaded and touched in different windows" {
  var played = play()
  for name in ["a", "b", "c"] {
    played = played.sweeps(1, [("[heap]", 64, 5), ("/{name}.pak", 32, 30)])
  }

  with_machine(() => {
    outcome = report_on(played.end(), "--top 1")
    expect outcome.exit_code == 0
    expect outcome.stdout.ends_with("[heap]\n  32.0 MiB  30.0 MiB  3 more regions\n")
  })
}
