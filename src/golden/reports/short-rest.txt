Memory touched by game, against a budget of 40.0 MiB

Scene    Played     Loaded   Touched  Verdict
forest     3.0s  120.0 MiB  29.0 MiB  within budget
loading    0.1s  120.0 MiB  42.5 MiB  OVER by 2.5 MiB, undersampled
credits    0.9s          -         -  undersampled

Files cold throughout:
  32.0 MiB  /game/movies.pak

Other memory cold throughout: none

The undersampled scenes may use some of this.

== forest: within budget ==
Played for 3.0s in 1 visit. Valid windows cover 3.0s, with 0 discarded.
Cold here: 32.0 MiB in 1 region.

  Window  Count  Lasted   Touched
   100ms      3   100ms  13.0 MiB  |###                     |
      1s      3      1s  29.0 MiB  |######                  |

    Loaded     100ms        1s  Region
  64.0 MiB  10.0 MiB  20.0 MiB  [heap]
  32.0 MiB       0 B       0 B  /game/movies.pak (cold)
  24.0 MiB   3.0 MiB   9.0 MiB  2 more regions

== loading: OVER by 2.5 MiB, undersampled ==
Played for 0.1s in 1 visit. Valid windows cover 0.1s, with 1 discarded.
It needs 3 valid windows of 1s before anything is called cold.

  Window  Count  Lasted   Touched
   100ms      1   100ms  42.5 MiB  |#########               |
      1s      0       -         -

    Loaded     100ms  1s  Region
  64.0 MiB  30.0 MiB   -  [heap]
  32.0 MiB       0 B   -  /game/movies.pak
  24.0 MiB  12.5 MiB   -  2 more regions

== credits: undersampled ==
Played for 0.9s in 1 visit. Valid windows cover 0.0s, with 0 discarded.
It needs 3 valid windows of 1s before anything is called cold.
