Plan for game, to fit in 100.0 MiB

Scene      Loaded      After  Verdict
cave    344.0 MiB  312.0 MiB  TOO BIG by 212.0 MiB (leaves out 16.0 MiB unmeasured)
ending  146.0 MiB  114.0 MiB  TOO BIG by 14.0 MiB

Files never seen in use:
  32.0 MiB  /game/movies.pak

== cave ==
  unload   32.0 MiB  /game/movies.pak
  stream  127.0 MiB  /game/voices.pak
  stream   24.0 MiB  /game/boss.pak
  stream   15.0 MiB  /game/cave.pak
  stream    4.0 MiB  /game/a.pak
  stream    4.0 MiB  /game/b.pak

== ending ==
  unload  32.0 MiB  /game/movies.pak
  stream  48.0 MiB  /game/outro.pak
