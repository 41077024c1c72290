Memory touched by game, against a budget of 40.0 MiB

Scene  Played    Loaded   Touched  Verdict
cave     3.7s  88.0 MiB  10.0 MiB  within budget (1 window unread)

Files cold throughout:
  24.0 MiB  /game/boss.pak

Other memory cold throughout: none

== cave: within budget ==
Played for 3.7s in 1 visit. Valid windows cover 3.0s, with 0 discarded.
Cold here: 24.0 MiB in 1 region.

  Window  Count  Lasted   Touched
      1s      3      1s  10.0 MiB  |###                     |

    Loaded        1s  Region
  64.0 MiB  10.0 MiB  [heap]
  24.0 MiB       0 B  /game/boss.pak (cold)
