Plan for game, to fit in 160.0 MiB

Scene     Loaded      After  Verdict
cave   200.0 MiB  168.0 MiB  TOO BIG by 8.0 MiB

Files never seen in use:
  32.0 MiB  game/movies.pak

== cave ==
  unload  32.0 MiB  game/movies.pak
  stream  12.0 MiB  game/level.pak
