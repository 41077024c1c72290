Memory touched by game, against a budget of 40.0 MiB

Scene    Played    Loaded   Touched  Verdict
menu       3.0s  88.0 MiB  10.0 MiB  within budget
loading    0.1s         -         -  undersampled (1 window unread)
door       0.0s         -         -  undersampled
boss       0.8s  88.0 MiB  54.0 MiB  OVER by 14.0 MiB, undersampled (1 window unread)

Files cold throughout: none

Other memory cold throughout: none

== menu: within budget ==
Played for 3.0s in 1 visit. Valid windows cover 3.0s, with 0 discarded.
Cold here: 24.0 MiB in 1 region.

  Window  Count  Lasted   Touched
   100ms      3   100ms  10.0 MiB  |###                     |
      1s      3      1s  10.0 MiB  |###                     |

    Loaded     100ms        1s  Region
  64.0 MiB  10.0 MiB  10.0 MiB  [heap]
  24.0 MiB       0 B       0 B  /game/boss.pak (cold)

== loading: undersampled ==
Played for 0.1s in 1 visit. Valid windows cover 0.0s, with 0 discarded.
It needs 3 valid windows of 1s before anything is called cold.

== door: undersampled ==
Played for 0.0s in 1 visit. Valid windows cover 0.0s, with 0 discarded.
It needs 3 valid windows of 1s before anything is called cold.

== boss: OVER by 14.0 MiB, undersampled ==
Played for 0.8s in 1 visit. Valid windows cover 0.1s, with 0 discarded.
It needs 3 valid windows of 1s before anything is called cold.

  Window  Count  Lasted   Touched
   100ms      1   100ms  54.0 MiB  |###############         |
      1s      0       -         -

    Loaded     100ms  1s  Region
  64.0 MiB  30.0 MiB   -  [heap]
  24.0 MiB  24.0 MiB   -  /game/boss.pak
