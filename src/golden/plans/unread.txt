Plan for game, to fit in 70.0 MiB

Scene     Loaded     After  Verdict
cave    88.0 MiB  64.0 MiB  fits after unloading (leaves out 16.0 MiB unmeasured) (2 windows unread)
forest  88.0 MiB  88.0 MiB  TOO BIG by 18.0 MiB

Files never seen in use: none

== cave ==
  unload  24.0 MiB  /game/boss.pak

== forest ==
  stream  20.0 MiB  /game/boss.pak
