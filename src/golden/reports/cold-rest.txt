Memory touched by game, against a budget of 40.0 MiB

Scene  Played     Loaded  Touched  Verdict
menu     3.0s  234.0 MiB  5.0 MiB  within budget

Files cold throughout:
  60.0 MiB  /game/a.pak
  60.0 MiB  /game/b.pak
  and another 50.0 MiB in 1 region

Other memory cold throughout: none

== menu: within budget ==
Played for 3.0s in 1 visit. Valid windows cover 3.0s, with 0 discarded.
Cold here: 170.0 MiB in 3 regions.

  Window  Count  Lasted  Touched
      1s      3      1s  5.0 MiB  |#                       |

     Loaded       1s  Region
   64.0 MiB  5.0 MiB  [heap]
   60.0 MiB      0 B  /game/a.pak (cold)
  110.0 MiB      0 B  2 more regions
