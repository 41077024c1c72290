Memory touched by game, against a budget of 40.0 MiB

Scene   Played     Loaded   Touched  Verdict
forest    3.0s  120.0 MiB  29.0 MiB  within budget

Files cold throughout:
  32.0 MiB  /game/movies.pak

Other memory cold throughout: none

== forest: within budget ==
Played for 3.0s in 1 visit. Valid windows cover 3.0s, with 0 discarded.
Cold here: 32.0 MiB in 1 region.

  Window  Count  Lasted   Touched
   100ms      3   100ms  13.0 MiB  |###                     |
      1s      3      1s  29.0 MiB  |######                  |

    Loaded     100ms        1s  Region
  64.0 MiB  10.0 MiB  20.0 MiB  [heap]
  32.0 MiB       0 B       0 B  /game/movies.pak (cold)
  16.0 MiB   2.0 MiB   6.0 MiB  /game/level.pak
   8.0 MiB   1.0 MiB   3.0 MiB  /game/music.pak
