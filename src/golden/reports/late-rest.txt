Memory touched by game, against a budget of 40.0 MiB

Scene  Played    Loaded   Touched  Verdict
cave     3.0s  70.0 MiB  25.0 MiB  within budget

Files cold throughout: none

Other memory cold throughout: none

== cave: within budget ==
Played for 3.0s in 1 visit. Valid windows cover 3.0s, with 0 discarded.
Cold here: 0 B in 0 regions.

  Window  Count  Lasted   Touched
   100ms      3   100ms  10.0 MiB  |####                    |
      1s      3      1s  25.0 MiB  |#########               |

    Loaded     100ms        1s  Region
  64.0 MiB  10.0 MiB  20.0 MiB  [heap]
   6.0 MiB         -   5.0 MiB  2 more regions
