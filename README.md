# touched
Measures how much of a running game's memory each scene really uses.
