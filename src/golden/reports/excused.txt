Memory touched by game, against a budget of 40.0 MiB

Scene    Played    Loaded   Touched  Verdict
menu       3.0s  96.0 MiB  40.0 MiB  within budget
loading    1.0s  96.0 MiB   9.0 MiB  undersampled
cave       3.0s  96.0 MiB  22.0 MiB  within budget
credits    0.0s         -         -  undersampled

Files cold throughout:
  32.0 MiB  /game/movies.pak

Other memory cold throughout: none

The undersampled scenes may use some of this.

== menu: within budget ==
Played for 3.0s in 1 visit. Valid windows cover 3.0s, with 0 discarded.
Cold here: 32.0 MiB in 1 region.

  Window  Count  Lasted   Touched
      1s      3      1s  40.0 MiB  |##########              |

    Loaded        1s  Region
  64.0 MiB  40.0 MiB  [heap]
  32.0 MiB       0 B  /game/movies.pak (cold)

== loading: undersampled ==
Played for 1.0s in 1 visit. Valid windows cover 1.0s, with 0 discarded.
It needs 3 valid windows of 1s before anything is called cold.

  Window  Count  Lasted  Touched
      1s      1      1s  9.0 MiB  |###                     |

    Loaded       1s  Region
  64.0 MiB  9.0 MiB  [heap]
  32.0 MiB      0 B  /game/movies.pak

== cave: within budget ==
Played for 3.0s in 1 visit. Valid windows cover 3.0s, with 0 discarded.
Cold here: 32.0 MiB in 1 region.

  Window  Count  Lasted   Touched
      1s      3      1s  22.0 MiB  |######                  |

    Loaded        1s  Region
  64.0 MiB  22.0 MiB  [heap]
  32.0 MiB       0 B  /game/movies.pak (cold)

== credits: undersampled ==
Played for 0.0s in 1 visit. Valid windows cover 0.0s, with 0 discarded.
It needs 3 valid windows of 1s before anything is called cold.
