# Reviews

## 2027-01-08, of cf5fe5c
There are three bugs, all in `record`. I found none in how `report` and `plan` judge a recording.

### What I tried
- **Figures:** 2,500 generated sets of one to three recordings, with many ties, nested roots, cut windows and any `--top`. Tables, last rows, `report`'s exit codes and plans all matched a model written for this review.
- **The real kernel:** the README's demo, huge pages, locked and shared memory, forks, a deleted file, odd file names, and mappings that split and merge all the time.
- **Stopping:** Ctrl-C at a terminal, closing the terminal, signals to the process group, and the game's exit.
- **Input:** odd marks and sizes, a FIFO, pipes, links, the same recording twice, two joined together, a damaged total, and recording the recorder.
- **Size:** 300,000 regions in a window, a million in all, 1,000 scenes, and 200,000 windows. None took over 4 seconds. The first three needed 0.6 to 1.1 GB for a report.

### Bugs
**1. Closing the terminal loses the last reading and the recording's end.**
- Input: a game has a 24 MiB boss.pak loaded. At an interactive bash prompt, run `touched record PID -o play.jsonl -w 1s`. The game first reads boss.pak 0.4s into the fourth window. Then close the terminal, which sends SIGHUP. I did that by closing the master side of a pty.
- Right answer: README.md says that after the end of input or SIGHUP, the open window is read once more. So the recording is complete, `report -b 1G` exits with 0 and warns about boss.pak, and `plan` doesn't unload it. That's what `kill -HUP` gives.
- What it did: `record` says `touched: standard input: the system reported an error`, which is only seen if standard error goes to a file. The recording stops at a `clear`. `report` exits with 3, as cut short, and calls boss.pak cold with no warning. `plan --memory 20M` exits with 3 too, but says `unload 24.0 MiB boss.pak`, and lists it as never seen in use. The end was lost in 32 of 34 tries.

**2. `Played` goes on after the game has exited.**
- Input: `sleep 3.5 & sleep 14 | touched record $! -o play.jsonl`, and then `report`.
- Right answer: about 3.5s played. README.md says that the game's exit ends the recording, and NOTES.md that play ends at the stop.
- What it did: `Played for 10.0s in 1 visit`, with no note. With `-w 1s -w 30s`, a game that ran for 2 seconds was `Played for 30.0s`. Only that time is wrong, and no verdict.

**3. SIGTERM to the recorder's process group sometimes cuts the recording short.**
- Input: `touched record PID -o play.jsonl -w 1ms` in its own process group, and SIGTERM to the group at a random moment, as a shell's `kill %1` sends it.
- Right answer: exit code 0 and a complete recording, as README.md says of SIGTERM.
- What it did: in 24 of 2,500 tries, it exited with 2 and said `touched: can't clear the page flags of process PID: `, with no reason. The recording stops at a `clear`, with no end, so it can never pass. It's rare with longer windows: I saw none in 250 tries with `-w 100ms`. Nor did I with SIGINT, in 2,500 tries with `-w 1ms`.

### For the owner to decide
README.md or NOTES.md allows each of these. I tried each, and it could hurt a user.

`plan` says to unload a file that the game uses, with no warning:
1. **A window that a mark cuts isn't always read.** NOTES.md gives up on overlapping mappings when a mark comes, and a scene change is when mappings are likeliest to change. A game kept changing the protection of 5,000 pages, and read boss.pak just before each mark. In 4 of 100 scenes, the report said `0 discarded` and the plan unloaded boss.pak. Should the reading be tried again, as the last one is, or its loss be shown?
2. **The game exits first.** It read boss.pak 0.1s before exiting. The plan unloaded it, called it never seen in use, and exited with 0. Should a report or plan say that a last reading is missing?
3. **A streamed file.** The game read and dropped 1 MiB of a file every 50 ms, and left 16 MiB of it loaded. The plan unloaded it, and exited with 0.
4. **A paused game.** With the stand-in game stopped in the forest, the plan unloaded level.pak, all of which the forest reads, and exited with 0. Should a scene that touched nothing at all be judged?

Other answers that could mislead:

5. **Different installs without `--root`.** One tester's movies.pak was listed as never seen in use, with exit code 0, though another tester touched it under another path, in other scenes. Should `plan` warn when recordings share none of the game's files?
6. **An excused scene passes with too much loaded.** On the README's demo, `plan --memory 100M --allow-short loading` exits with 0, though `loading` has 113.3 MiB loaded and nothing to unload.
7. **Unmeasured memory passes.** With 7.5 GiB of it written into the demo's recording, `plan --memory 1G` gives its note, and exits with 0.
8. **A copy counts as a second tester.** A shorter copy is settled, and at least exits with 3. But a copy with CRLF line ends is pooled too, and turned undersampled scenes into `fits`, with exit code 0.
9. **A lost line.** Without the line that marks `loading`, `report -b 1G` on the demo exits with 0 in place of 3.
10. **A file that's mapped twice.** One of 16 MiB is listed as `unload 32.0 MiB`, and counts twice in Loaded.
