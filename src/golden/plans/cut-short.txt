Plan for game, to fit in 100.0 MiB
A recording was cut short, or is still being made.

Scene       Loaded      After  Verdict
menu      40.0 MiB   40.0 MiB  fits
boss     112.0 MiB  112.0 MiB  undersampled
credits   40.0 MiB   40.0 MiB  undersampled

Files never seen in use: none
