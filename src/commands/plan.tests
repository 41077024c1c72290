// `plan`: its exit codes, what it prints and what it refuses.
import server/scenarios { CommandResult, run_command, start_command, write_file }
import ../main { with_machine }
import ./outcomes { error_lines, printed, refusal }
import ./recordings { Regions, play, sample_recording }

with scenarios

test "a plan unloads the largest spare files, and stops once the scene fits" {
  movies: Regions = [("/game/movies.pak", 32, 0)]
  menu = movies + [("[heap]", 48, 4), ("/game/ui.pak", 20, 2)]
  forest = movies + [
    ("[heap]", 48, 30),
    ("/game/ui.pak", 20, 0),
    ("/game/hd.pak", 40, 0),
    ("/game/Intro.pak", 32, 0),
  ]
  with_machine(() => {
    write_file("run", play().sweeps(3, menu).mark("forest").sweeps(3, forest).end())
    expect run_command("plan run --memory 100M") == printed("plans/fits.txt")
  })
}

test "different installs pool, and one tester's secret room stays loaded" {
  others: Regions = [("[heap]", 50, 20), ("/opt/game2/big.pak", 70, 0)]
  libm: Regions = [("/usr/lib/libm.so", 2, 0)]
  first = others + [("/opt/game/secret.pak", 64, 0), ("/opt/game/data/movies.pak", 32, 0)]
  second = others + [("/opt/qa/build/secret.pak", 64, 8), ("/opt/qa/build/data/movies.pak", 32, 0)]
  with_machine(() => {
    write_file("one", play("forest").sweeps(2, first + libm).mark("shop").sweeps(3, first).end())
    write_file("two", play("loading").mark("forest").sweeps(1, second + libm).end())
    folders = "--root /opt/game --root /opt/qa/build/ --root /opt/qa"
    expect run_command("plan one two --memory 190M {folders} --allow-short loading")
      == printed("plans/two-installs.txt")
  })
}

test "a plan doesn't pass a recording that was cut short, or an undersampled scene" {
  light: Regions = [("[heap]", 40, 10)]
  boss: Regions = [("[heap]", 80, 10), ("/game/movies.pak", 32, 0)]
  with_machine(() => {
    write_file("one", play().sweeps(2, light).mark("boss").sweeps(1, boss).end())
    write_file("two", play("credits").sweeps(1, light).cut_short())
    expect run_command("plan one two --memory 100M --min-windows 2 --allow-short credits")
      == printed("plans/cut-short.txt", 3, ["cut short: two", "undersampled: boss"])

    write_file("three", play("credits").cut_short())
    expect run_command("plan two three --memory 100M --allow-short credits").stderr
      == error_lines(["cut short: two", "cut short: three", "no scene was judged"])
  })
}

test "a copy of a recording isn't a second tester" {
  with_machine(() => {
    played = play("boss").sweeps(2, [("[heap]", 80, 10), ("/game/movies.pak", 32, 0)]).end()
    for name in ["one", "copy"] { write_file("./{name}", played) }
    write_file("longer", played + " ")
    again = each("one", "copy")
    expect run_command("plan one longer {again} --memory 100M")
      == refusal("{again}: it has the same bytes as one")
  })
}

test "a recording has to show a file below a root, in a window of any kind" {
  installed: Regions = [("[heap]", 80, 10), ("/game/movies.pak", 32, 0)]
  elsewhere: Regions = [("[heap]", 80, 10), ("/game2/movies.pak", 32, 32)]
  cave = play("cave").sweeps(each(0, 1), elsewhere)
  discarded = each(cave.clear().mark("cave").read(installed), cave.clear().read_last(installed))
  with_machine(() => {
    write_file("one", play().sweeps(3, installed).end())
    write_file("two", cave.end())
    command = "plan one two --memory 100M --root /game"
    expect run_command(command) == refusal("two: it shows no file below any --root")
    write_file("two", discarded.end())
    expect run_command("{command} --allow-short cave").exit_code == 0
  })
}

test "a plan names every recording that's at fault" {
  with_machine(() => {
    write_file("good", play(windows_ms: [100, 1000]).cut_short())
    write_file("reordered", play(windows_ms: [1000, 100]).cut_short())
    write_file("editor", play(windows_ms: [100, 1000]).cut_short().replace("game", "edit"))
    write_file("slow", play().cut_short())
    write_file("damaged", play().add(:end).clear().cut_short())
    write_file("odd", play().clear().read([], 5).cut_short())
    expect run_command("plan missing good reordered editor slow damaged odd --memory 1G")
      == CommandResult {
        exit_code: 2,
        stderr: error_lines([
          "missing: no such file or folder",
          "editor: its program is edit, but that of good is game",
          "slow: its window lengths differ from those of good",
          "damaged: line 3: it comes after the recording's end",
          "odd: line 3: the header has no window of 5 ms",
        ]),
      }

    wrong = run_command(each("plan --memory 1G", "plan good", "plan good --memory 1G --root="))
    expect wrong.exit_code == 2 and wrong.stderr.contains("--help")
  })
}

const with_movies: Regions = [("[heap]", 64, 10), ("/game/movies.pak", 32, 0)]

test "a recording can't use the clear that the one before it left open" {
  with_machine(() => {
    write_file("ann", play("cave").sweeps(3, with_movies).clear().cut_short())
    write_file("bo", play("cave").at(1000).read(with_movies).sweeps(1, with_movies).end())
    expect run_command("plan ann bo --memory 70M")
      == refusal("bo: line 2: the flags were read before they were cleared")
  })
}

test "each recording has its own time, which can't go back" {
  with_machine(() => {
    write_file("ann", play("cave").sweeps(3, with_movies).end())
    write_file("bo", play("cave").sweeps(2, with_movies).at(1999).end())
    expect run_command("plan ann bo --memory 70M")
      == refusal("bo: line 6: its time is before the last event's")
  })
}

test "a recording that was cut short still pools its windows" {
  with_machine(() => {
    write_file("ann", play("cave").sweeps(2, with_movies).clear().cut_short())
    write_file("bo", play("menu").clear().at(200).mark("cave").sweeps(1, with_movies).end())
    expect run_command("plan ann bo --memory 70M --allow-short menu")
      == printed("plans/excused-and-cut-short.txt", 3, ["cut short: ann"])
  })
}

test "shared memory isn't unloaded, even below a root" {
  others: Regions = [("/dev/shm/pool", 48, 0), ("/memfd:frames", 40, 0), ("/game/level.pak", 16, 4)]
  with_machine(() => {
    write_file("run", play("cave").sweeps(3, with_movies + others).end())
    expect run_command("plan run --memory 160M --root /") == printed("plans/top-root.txt", 1)
  })
}

test "a scene that's too big lists files to stream, and keeps those that a discarded window used" {
  both: Regions = [("/game/movies.pak", 32, 0), ("/game/hot.pak", 6, 6)]
  var cave = both + [("[heap]", 60, 50), ("/dev/shm/pool", 30, 0), ("/game/voices.pak", 128, 1)]
  for name in ["a", "b", "c"] { cave.push(("/game/{name}.pak", 8, 4)) }
  calm = cave + [("/game/boss.pak", 24, 0), ("/game/cave.pak", 40, 10)]
  busy = cave + [("/game/boss.pak", 24, 0), ("/game/cave.pak", 40, 25)]
  leaving = cave + [("/game/boss.pak", 24, 24), ("/game/cave.pak", 40, 10)]
  ending = both + [("[heap]", 60, 5)]
  played = play("cave")
    .sweeps(1, calm, unmeasured: 16)
    .sweeps(1, busy)
    .sweeps(1, calm)
    .clear()
    .mark("ending")
    .read(leaving)
    .sweeps(3, ending + [("/game/outro.pak", 48, 0)])
    .clear()
    .read_last(ending + [("/game/outro.pak", 48, 1)])
  with_machine(() => {
    write_file("run", played.end())
    expect run_command("plan run --memory 100M") == printed("plans/too-big.txt", 1)
  })
}

test "what unloading saves goes by each window, and not by the file's size" {
  windows: List<Regions> = [
    [("[heap]", 70, 10), ("/game/a.pak", 60, 0), ("/game/b.pak", 20, 0)],
    [("[heap]", 75, 10), ("/game/a.pak", 30, 0), ("/game/b.pak", 20, 0)],
    [("[heap]", 60, 10), ("/game/a.pak", 40, 0), ("/game/b.pak", 20, 0), ("/game/late.pak", 10, 0)],
  ]
  var played = play("city", [100, 1000])
  for regions in windows { played = played.sweeps(1, regions) }
  with_machine(() => {
    write_file("run", played.end())
    expect run_command("plan run --memory 95M --json") == printed("plans/fullest-window.json")
  })
}

test "files of the same name count as one, and an excused scene can be too big" {
  menu: Regions = [
    ("[heap]", 60, 10),
    ("/game/x.pak", 30, 0),
    ("/dlc/x.pak", 20, 0),
    ("/game/y.pak", 55, 0),
    ("/dlc/y.pak", 4, 1),
  ]
  loading: Regions = [("[heap]", 110, 101), ("/game/x.pak", 30, 0)]
  played = play().sweeps(3, menu).mark("loading").sweeps(1, loading).mark("credits")
  with_machine(() => {
    write_file("run", played.end())
    command = "plan run --root /game --root /dlc --allow-short loading --json"
    expect run_command("{command} --memory 100M") == printed("plans/same-name.json", 1)
  })
}

test "a short scene that's too big says so, before any note of unmeasured memory" {
  movies: Regions = [("/game/movies.pak", 32, 0)]
  played = play()
    .sweeps(3, movies + [("[heap]", 60, 10)])
    .mark("loading")
    .sweeps(1, movies + [("[heap]", 108, 101)])
    .mark("boss")
    .sweeps(1, movies + [("[heap]", 120, 110)], unmeasured: 16)
  with_machine(() => {
    write_file("run", played.end())
    expect run_command("plan run --memory 100M --allow-short loading")
      == printed("plans/short-and-too-big.txt", 1)
  })
}

test "recordings give the same plan in any order" {
  cold: Regions = [("[heap]", 50, 9), ("/b", 30, 0), ("/a", 30, 0), ("/secret", 40, 0)]
  found: Regions = [("[heap]", 40, 9), ("/a", 35, 0), ("/b", 30, 0), ("/secret", 40, 1)]
  with_machine(() => {
    // Each stops with a window open, which mustn't carry over into the next recording.
    write_file("1", play("cave").sweeps(2, cold).clear().cut_short())
    write_file("2", play("cave").sweeps(1, cold).mark("menu").sweeps(3, cold).cut_short())
    write_file("3", play("cave").clear().mark("menu").read(found).cut_short())
    order = each("1 3 2", "2 1 3", "2 3 1", "3 1 2", "3 2 1")
    outcome = run_command("plan {order} --memory 80M")
    expect outcome == run_command("plan 1 2 3 --memory 80M") and outcome.exit_code == 1
    expect outcome.stdout.contains("30.0 MiB  /b\n  stream  40.0 MiB  /secret\n\n== menu ==\n")
  })
}

test "a plan that can't be printed is an error, and not a verdict" {
  with_machine(() => {
    write_file("run", sample_recording)
    planner = start_command("plan run --memory {each(1, 9999)}", has_piped_output: true)
    planner.close_output()
    expect planner.wait_for_exit(1s) == 2 and planner.stderr().contains("plan is incomplete")
  })
}
