Plan for game, to fit in 190.0 MiB

Scene       Loaded      After  Verdict
forest   218.0 MiB  186.0 MiB  fits after unloading
shop     216.0 MiB  152.0 MiB  fits after unloading
loading          -          -  undersampled

Files never seen in use:
  32.0 MiB  data/movies.pak

== forest ==
  unload  32.0 MiB  data/movies.pak

== shop ==
  unload  64.0 MiB  secret.pak
