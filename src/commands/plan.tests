// `plan`: its exit codes, what it prints and what it refuses.
import server/scenarios { CommandResult, run_command, start_command, write_file }
import ../recording { LastReading, What }
import ./kernel { with_game }
import ./outcomes { error_lines, expected_plan, refusal }
import ./recordings { Regions, enter, in_mib, mib, recording_of, sample_recording, steady }

with scenarios

test "a plan unloads the largest spare files, and stops once the scene fits" {
  movies: Regions = [("/game/movies.pak", 32, 0)]
  menu = steady(3, movies + [("[heap]", 48, 4), ("/game/ui.pak", 20, 2)])
  forest = steady(
    3,
    movies + [
      ("[heap]", 48, 30),
      ("/game/ui.pak", 20, 0),
      ("/game/hd.pak", 40, 0),
      ("/game/Intro.pak", 32, 0),
    ],
  )
  with_game(() => {
    write_file("run", recording_of(menu + enter("forest") + forest + [:end]))
    expect run_command("plan run --memory 100M") == expected_plan("fits.txt")
  })
}

test "different installs pool, and one tester's secret room stays loaded" {
  others: Regions = [("[heap]", 50, 20), ("/opt/game2/big.pak", 70, 0)]
  libm: Regions = [("/usr/lib/libm.so", 2, 0)]
  first = others + [("/opt/game/secret.pak", 64, 0), ("/opt/game/data/movies.pak", 32, 0)]
  second = others + [("/opt/qa/build/secret.pak", 64, 8), ("/opt/qa/build/data/movies.pak", 32, 0)]
  with_game(() => {
    events = steady(2, first + libm) + enter("shop") + steady(3, first)
    write_file("one", recording_of(events + [:end], "forest"))
    write_file("two", recording_of(enter("forest") + steady(1, second + libm) + [:end], "loading"))
    folders = "--root /opt/game --root /opt/qa/build/ --root /opt/qa"
    expect run_command("plan one two --memory 190M {folders} --allow-short loading")
      == expected_plan("two-installs.txt")
  })
}

test "a plan doesn't pass a recording that was cut short, or an undersampled scene" {
  light: Regions = [("[heap]", 40, 10)]
  boss = enter("boss") + steady(1, [("[heap]", 80, 10), ("/game/movies.pak", 32, 0)])
  with_game(() => {
    write_file("one", recording_of(steady(2, light) + boss + [:end]))
    write_file("two", recording_of(steady(1, light), "credits"))
    expect run_command("plan one two --memory 100M --min-windows 2 --allow-short credits")
      == expected_plan("cut-short.txt", 3, ["cut short: two", "undersampled: boss"])

    write_file("three", recording_of([], "credits"))
    expect run_command("plan two three --memory 100M --allow-short credits").stderr
      == error_lines(["cut short: two", "cut short: three", "no scene was judged"])
  })
}

test "a copy of a recording isn't a second tester" {
  with_game(() => {
    played =
      recording_of(steady(2, [("[heap]", 80, 10), ("/game/movies.pak", 32, 0)]) + [:end], "boss")
    for name in ["one", "copy"] { write_file("./{name}", played) }
    write_file("longer", played + " ")
    again = each("one", "copy")
    expect run_command("plan one longer {again} --memory 100M")
      == refusal("{again}: it has the same bytes as one")
  })
}

test "a recording has to show a file below a root, in a window of any kind" {
  installed: Regions = [("[heap]", 80, 10), ("/game/movies.pak", 32, 0)]
  elsewhere = steady(each(0, 1), [("[heap]", 80, 10), ("/game2/movies.pak", 32, 32)])
  discarded: List<What> = each(enter("cave") + [:reading(in_mib(installed))], [
    :last_reading(LastReading { memory: in_mib(installed).memory }),
  ])
  with_game(() => {
    write_file("one", recording_of(steady(3, installed) + [:end]))
    write_file("two", recording_of(elsewhere + [:end], "cave"))
    command = "plan one two --memory 100M --root /game"
    expect run_command(command) == refusal("two: it shows no file below any --root")
    write_file("two", recording_of(elsewhere + [:clear] + discarded + [:end], "cave"))
    expect run_command("{command} --allow-short cave").exit_code == 0
  })
}

test "a plan names every recording that's at fault" {
  with_game(() => {
    write_file("good", recording_of([], windows_ms: [100, 1000]))
    write_file("reordered", recording_of([], windows_ms: [1000, 100]))
    write_file("editor", recording_of([], windows_ms: [100, 1000]).replace("game", "edit"))
    write_file("slow", recording_of([]))
    write_file("damaged", recording_of([:end, :clear]))
    write_file("odd", recording_of([:clear, :reading(in_mib([], 5))]))
    expect run_command("plan missing good reordered editor slow damaged odd --memory 1G")
      == CommandResult {
        exit_code: 2,
        stderr: error_lines([
          "missing: no such file or folder",
          "editor: its program is edit, but that of good is game",
          "slow: its window lengths differ from those of good",
          "damaged: line 3: it comes after the recording's end",
          "odd: line 3: the header has no window of 5 ms",
        ]),
      }

    wrong = run_command(each("plan --memory 1G", "plan good", "plan good --memory 1G --root="))
    expect wrong.exit_code == 2 and wrong.stderr.contains("--help")
  })
}

test "a scene that's too big lists files to stream, and keeps those that a discarded window used" {
  both: Regions = [("/game/movies.pak", 32, 0), ("/game/hot.pak", 6, 6)]
  var cave = both + [("[heap]", 60, 50), ("/dev/shm/pool", 30, 0), ("/game/voices.pak", 128, 1)]
  for name in ["a", "b", "c"] { cave.push(("/game/{name}.pak", 8, 4)) }
  calm = cave + [("/game/boss.pak", 24, 0), ("/game/cave.pak", 40, 10)]
  busy = cave + [("/game/boss.pak", 24, 0), ("/game/cave.pak", 40, 25)]
  leaving = cave + [("/game/boss.pak", 24, 24), ("/game/cave.pak", 40, 10)]
  ending = both + [("[heap]", 60, 5)]
  at_stop = LastReading { memory: in_mib(ending + [("/game/outro.pak", 48, 1)]).memory }
  var on_gpu = in_mib(calm)
  on_gpu.memory.add_unmeasured(16 * mib)
  var events: List<What> = [:clear, :reading(on_gpu)]
  events += steady(1, busy)
    + steady(1, calm)
    + [:clear]
    + enter("ending")
    + [:reading(in_mib(leaving))]
  events += steady(3, ending + [("/game/outro.pak", 48, 0)])
    + [:clear, :last_reading(at_stop), :end]
  with_game(() => {
    write_file("run", recording_of(events, "cave"))
    expect run_command("plan run --memory 100M") == expected_plan("too-big.txt", 1)
  })
}

test "what unloading saves goes by each window, and not by the file's size" {
  windows: List<Regions> = [
    [("[heap]", 70, 10), ("/game/a.pak", 60, 0), ("/game/b.pak", 20, 0)],
    [("[heap]", 75, 10), ("/game/a.pak", 30, 0), ("/game/b.pak", 20, 0)],
    [("[heap]", 60, 10), ("/game/a.pak", 40, 0), ("/game/b.pak", 20, 0), ("/game/late.pak", 10, 0)],
  ]
  var events = List<What>()
  for regions in windows {
    events += [:clear, :reading(in_mib(regions, 100)), :reading(in_mib(regions))]
  }

  with_game(() => {
    write_file("run", recording_of(events + [:end], "city", [100, 1000]))
    expect run_command("plan run --memory 95M --json") == expected_plan("fullest-window.json")
  })
}

test "files of the same name count as one, and an excused scene can be too big" {
  menu = steady(3, [
    ("[heap]", 60, 10),
    ("/game/x.pak", 30, 0),
    ("/dlc/x.pak", 20, 0),
    ("/game/y.pak", 55, 0),
    ("/dlc/y.pak", 4, 1),
  ])
  loading = enter("loading") + steady(1, [("[heap]", 110, 101), ("/game/x.pak", 30, 0)])
  with_game(() => {
    write_file("run", recording_of(menu + loading + enter("credits") + [:end]))
    command = "plan run --root /game --root /dlc --allow-short loading --json"
    expect run_command("{command} --memory 100M") == expected_plan("same-name.json", 1)
  })
}

test "a short scene that's too big says so, before any note of unmeasured memory" {
  movies: Regions = [("/game/movies.pak", 32, 0)]
  menu = steady(3, movies + [("[heap]", 60, 10)])
  loading = enter("loading") + steady(1, movies + [("[heap]", 108, 101)])
  var on_gpu = in_mib(movies + [("[heap]", 120, 110)])
  on_gpu.memory.add_unmeasured(16 * mib)
  boss = enter("boss") + [:clear, :reading(on_gpu)]
  with_game(() => {
    write_file("run", recording_of(menu + loading + boss + [:end]))
    expect run_command("plan run --memory 100M --allow-short loading")
      == expected_plan("short-and-too-big.txt", 1)
  })
}

test "recordings give the same plan in any order" {
  cold: Regions = [("[heap]", 50, 9), ("/b", 30, 0), ("/a", 30, 0), ("/secret", 40, 0)]
  found: Regions = [("[heap]", 40, 9), ("/a", 35, 0), ("/b", 30, 0), ("/secret", 40, 1)]
  with_game(() => {
    // Each stops with a window open, which mustn't carry over into the next recording.
    write_file("1", recording_of(steady(2, cold) + [:clear], "cave"))
    write_file("2", recording_of(steady(1, cold) + enter("menu") + steady(3, cold), "cave"))
    write_file("3", recording_of([What.clear] + enter("menu") + [:reading(in_mib(found))], "cave"))
    order = each("1 3 2", "2 1 3", "2 3 1", "3 1 2", "3 2 1")
    outcome = run_command("plan {order} --memory 80M")
    expect outcome == run_command("plan 1 2 3 --memory 80M") and outcome.exit_code == 1
    expect outcome.stdout.contains("30.0 MiB  /b\n  stream  40.0 MiB  /secret\n\n== menu ==\n")
  })
}

test "a plan that can't be printed is an error, and not a verdict" {
  with_game(() => {
    write_file("run", sample_recording)
    planner = start_command("plan run --memory {each(1, 9999)}", has_piped_output: true)
    planner.close_output()
    expect planner.wait_for_exit(1s) == 2 and planner.stderr().contains("plan is incomplete")
  })
}
