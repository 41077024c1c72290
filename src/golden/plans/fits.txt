Plan for game, to fit in 100.0 MiB

Scene      Loaded      After  Verdict
menu    100.0 MiB  100.0 MiB  fits
forest  172.0 MiB  100.0 MiB  fits after unloading

Files never seen in use:
  40.0 MiB  /game/hd.pak
  32.0 MiB  /game/Intro.pak
  32.0 MiB  /game/movies.pak

== forest ==
  unload  40.0 MiB  /game/hd.pak
  unload  32.0 MiB  /game/Intro.pak
