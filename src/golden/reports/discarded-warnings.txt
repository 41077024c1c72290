Memory touched by game, against a budget of 4.5 GiB

Scene  Played   Loaded  Touched  Verdict
cave     3.7s  8.8 GiB  4.5 GiB  within budget (leaves out 1.5 GiB unmeasured)
shop     3.0s  8.8 GiB  1.0 GiB  within budget

Files cold throughout:
    2.0 GiB  /game/movies.pak
  256.0 MiB  /game/boss.pak    but touched in a discarded window

Other memory cold throughout:
  512.0 MiB  /memfd:pool  but touched in a discarded window
   64.0 MiB  [anon 7f00]

== cave: within budget ==
Played for 3.7s in 2 visits. Valid windows cover 3.0s, with 2 discarded.
Cold here: 2.8 GiB in 4 regions.

  Window  Count  Lasted  Touched
      1s      3      1s  4.5 GiB  |#############           |

     Loaded       1s  Region
    6.0 GiB  4.5 GiB  [heap]
    2.0 GiB      0 B  /game/movies.pak (cold)
  512.0 MiB      0 B  /memfd:pool (cold, but touched in a discarded window)
  256.0 MiB      0 B  /game/boss.pak (cold, but touched in a discarded window)
   64.0 MiB      0 B  [anon 7f00] (cold)

== shop: within budget ==
Played for 3.0s in 1 visit. Valid windows cover 3.0s, with 0 discarded.
Cold here: 2.8 GiB in 4 regions.

  Window  Count  Lasted  Touched
      1s      3      1s  1.0 GiB  |###                     |

     Loaded       1s  Region
    6.0 GiB  1.0 GiB  [heap]
    2.0 GiB      0 B  /game/movies.pak (cold)
  512.0 MiB      0 B  /memfd:pool (cold)
  256.0 MiB      0 B  /game/boss.pak (cold)
   64.0 MiB      0 B  [anon 7f00] (cold)
