import ./itemized { ItemizedPlaytest }
import ./recording { Event, Header, Mark, Reading, What }
import ./samples { window }

fn reading(window_ms: Millis, heap: Int, fade: Int = 0) -> Reading {
  window(window_ms, [
    ("[heap]", 800, heap),
    ("/movie", 300, 0),
    ("/fade", 90, fade),
    ("/font", 10, 0),
  ])
}

fn report(first_scene: Str, events: [(Millis, What)], top: Int) -> Text {
  header = Header { program: "game", pid: 7, windows_ms: [100, 1000], first_scene }
  var playtest = ItemizedPlaytest.new(header)
  for (at_ms, what) in events { playtest.add(Event { at_ms, what }) }
  render(playtest.judge(500, 1), top)
}

test "a report has the verdicts, the cold files and each scene's curves" {
  var on_gpu = reading(100, 600)
  on_gpu.memory.add_unmeasured(2048)
  events: List<(Millis, What)> = [
    (0, :clear),
    (110, :reading(reading(100, 100))),
    (1010, :reading(reading(1000, 400))),
    (1010, :clear),
    (1100, :mark(Mark { scene: "boss" })),
    (1100, :reading(reading(100, 800, fade: 90))),
    (1100, :clear),
    (1200, :reading(on_gpu)),
    (1300, :mark(Mark { scene: "exit" })),
    (1300, :end),
  ]
  expect report("menu", events, 3) == """
    Memory touched by game, against a budget of 500 B

    Scene  Played   Loaded  Touched  Verdict
    menu     1.1s  1.2 KiB    400 B  within budget
    boss     0.2s  1.2 KiB    600 B  OVER by 100 B, undersampled (leaves out 2.0 KiB unmeasured) (1 window unread)
    exit     0.0s        -        -  undersampled

    Files cold throughout:
      300 B  /movie
       90 B  /fade   but touched in a discarded window
       10 B  /font

    Other memory cold throughout: none

    The undersampled scenes may use some of this.

    == menu: within budget ==
    Played for 1.1s in 1 visit. Valid windows cover 1.0s, with 1 discarded.
    Cold here: 400 B in 3 regions.

      Window  Count  Lasted  Touched
       100ms      1   110ms    100 B  |##                      |
          1s      1   1.01s    400 B  |########                |

      Loaded  100ms     1s  Region
       800 B  100 B  400 B  [heap]
       300 B    0 B    0 B  /movie (cold)
        90 B    0 B    0 B  /fade (cold, but touched in a discarded window)
        10 B    0 B    0 B  1 more region

    == boss: OVER by 100 B, undersampled ==
    Played for 0.2s in 1 visit. Valid windows cover 0.1s, with 0 discarded.
    It needs 1 valid window of 1s before anything is called cold.

      Window  Count  Lasted  Touched
       100ms      1   100ms    600 B  |############            |
          1s      0       -        -

      Loaded  100ms  1s  Region
       800 B  600 B   -  [heap]
       300 B    0 B   -  /movie
        90 B    0 B   -  /fade
        10 B    0 B   -  1 more region

    == exit: undersampled ==
    Played for 0.0s in 1 visit. Valid windows cover 0.0s, with 0 discarded.
    It needs 1 valid window of 1s before anything is called cold.

    """
  expect report("menu", events, 1).contains("300 B  /movie\n  and another 100 B in 2 regions\n")
}

test "a scene with enough windows is reported with no warning" {
  text = report("menu", [(0, :clear), (1000, :reading(reading(1000, 501))), (1000, :end)], 3)
  expect text.contains("== menu: OVER by 1 B ==")
  expect not text.contains(each("undersampled", "cut short", "unmeasured", "discarded window"))
}

test "a recording with no windows says that it's too short, and not that nothing is cold" {
  text = report("menu", [], 3)
  expect text.contains("was cut short") and text.contains("The whole recording is undersampled")
  expect not text.contains("cold throughout")
}

test "names can't control the terminal" {
  hostile = window(1000, [("/a\u{1b}[2J", 10, 0)])
  expect not report("b\u{1b}[2J", [(0, :clear), (1000, :reading(hostile))], 3).has(0x1b)
}

test "the last row's count has commas" {
  names = List.filled_by(2000, n => "/{n}.pak")
  crowded = window(1000, names.map(name => (name[..], 1024, 512)))
  expect report("menu", [(0, :clear), (1000, :reading(crowded))], 2)
    .ends_with("\n  2.0 MiB      -  999.0 KiB  1,998 more regions\n")
}
