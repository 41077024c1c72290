Memory touched by game, against a budget of 40.0 MiB
The recording was cut short, or is still being made.

Scene  Played    Loaded   Touched  Verdict
menu     3.0s  96.0 MiB  10.0 MiB  undersampled

The whole recording is undersampled, so nothing is called cold.

== menu: undersampled ==
Played for 3.0s in 1 visit. Valid windows cover 3.0s, with 0 discarded.
It needs 4 valid windows of 1s before anything is called cold.

  Window  Count  Lasted   Touched
      1s      3      1s  10.0 MiB  |###                     |

    Loaded        1s  Region
  64.0 MiB  10.0 MiB  [heap]
  32.0 MiB       0 B  /game/movies.pak
