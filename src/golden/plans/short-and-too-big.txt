Plan for game, to fit in 100.0 MiB

Scene       Loaded      After  Verdict
menu      92.0 MiB   92.0 MiB  fits
loading  140.0 MiB  140.0 MiB  TOO BIG by 40.0 MiB, undersampled
boss     152.0 MiB  152.0 MiB  TOO BIG by 52.0 MiB, undersampled (leaves out 16.0 MiB unmeasured)

Files never seen in use:
  32.0 MiB  /game/movies.pak
