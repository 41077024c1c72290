Plan for game, to fit in 70.0 MiB
A recording was cut short, or is still being made.

Scene    Loaded     After  Verdict
cave   96.0 MiB  64.0 MiB  fits after unloading
menu          -         -  undersampled (1 window unread)

Files never seen in use:
  32.0 MiB  /game/movies.pak

== cave ==
  unload  32.0 MiB  /game/movies.pak
