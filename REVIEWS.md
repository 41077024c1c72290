# Reviews

## 2027-01-08, of cf5fe5c
There are three bugs, all in `record`. I found none in how `report` and `plan` judge a recording.

### What I tried
- **Figures:** 2,500 generated sets of one to three recordings, with many ties, nested roots, cut windows and any `--top`. Tables, last rows, `report`'s exit codes and plans all matched a model written for this review.
- **The real kernel:** the README's demo, huge pages, locked and shared memory, forks, a deleted file, odd file names, and mappings that split and merge all the time.
- **Stopping:** Ctrl-C at a terminal, closing the terminal, signals to the process group, and the game's exit.
- **Input:** odd marks and sizes, a FIFO, pipes, links, the same recording twice, two joined together, a damaged total, and recording the recorder.
- **Size:** 300,000 regions in a window, a million in all, 1,000 scenes, and 200,000 windows. None took over 4 seconds. The first three needed 0.6 to 1.1 GB for a report.

### Bugs
**1. Closing the terminal loses the last reading and the recording's end.**
- Input: a game has a 24 MiB boss.pak loaded. At an interactive bash prompt, run `touched record PID -o play.jsonl -w 1s`. The game first reads boss.pak 0.4s into the fourth window. Then close the terminal, which sends SIGHUP. I did that by closing the master side of a pty.
- Right answer: README.md says that after the end of input or SIGHUP, the open window is read once more. So the recording is complete, `report -b 1G` exits with 0 and warns about boss.pak, and `plan` doesn't unload it. That's what `kill -HUP` gives.
- What it did: `record` says `touched: standard input: the system reported an error`, which is only seen if standard error goes to a file. The recording stops at a `clear`. `report` exits with 3, as cut short, and calls boss.pak cold with no warning. `plan --memory 20M` exits with 3 too, but says `unload 24.0 MiB boss.pak`, and lists it as never seen in use. The end was lost in 32 of 34 tries.

**2. `Played` goes on after the game has exited.**
- Input: `sleep 3.5 & sleep 14 | touched record $! -o play.jsonl`, and then `report`.
- Right answer: about 3.5s played. README.md says that the game's exit ends the recording, and NOTES.md that play ends at the stop.
- What it did: `Played for 10.0s in 1 visit`, with no note. With `-w 1s -w 30s`, a game that ran for 2 seconds was `Played for 30.0s`. Only that time is wrong, and no verdict.

**3. SIGTERM to the recorder's process group sometimes cuts the recording short.**
- Input: `touched record PID -o play.jsonl -w 1ms` in its own process group, and SIGTERM to the group at a random moment, as a shell's `kill %1` sends it.
- Right answer: exit code 0 and a complete recording, as README.md says of SIGTERM.
- What it did: in 24 of 2,500 tries, it exited with 2 and said `touched: can't clear the page flags of process PID: `, with no reason. The recording stops at a `clear`, with no end, so it can never pass. It's rare with longer windows: I saw none in 250 tries with `-w 100ms`. Nor did I with SIGINT, in 2,500 tries with `-w 1ms`.

### For the owner to decide
README.md or NOTES.md allows each of these. I tried each, and it could hurt a user.

`plan` says to unload a file that the game uses, with no warning:
1. **A window that a mark cuts isn't always read.** NOTES.md gives up on overlapping mappings when a mark comes, and a scene change is when mappings are likeliest to change. A game kept changing the protection of 5,000 pages, and read boss.pak just before each mark. In 4 of 100 scenes, the report said `0 discarded` and the plan unloaded boss.pak. Should the reading be tried again, as the last one is, or its loss be shown?
2. **The game exits first.** It read boss.pak 0.1s before exiting. The plan unloaded it, called it never seen in use, and exited with 0. Should a report or plan say that a last reading is missing?
3. **A streamed file.** The game read and dropped 1 MiB of a file every 50 ms, and left 16 MiB of it loaded. The plan unloaded it, and exited with 0.
4. **A paused game.** With the stand-in game stopped in the forest, the plan unloaded level.pak, all of which the forest reads, and exited with 0. Should a scene that touched nothing at all be judged?

Other answers that could mislead:

5. **Different installs without `--root`.** One tester's movies.pak was listed as never seen in use, with exit code 0, though another tester touched it under another path, in other scenes. Should `plan` warn when recordings share none of the game's files?
6. **An excused scene passes with too much loaded.** On the README's demo, `plan --memory 100M --allow-short loading` exits with 0, though `loading` has 113.3 MiB loaded and nothing to unload.
7. **Unmeasured memory passes.** With 7.5 GiB of it written into the demo's recording, `plan --memory 1G` gives its note, and exits with 0.
8. **A copy counts as a second tester.** A shorter copy is settled, and at least exits with 3. But a copy with CRLF line ends is pooled too, and turned undersampled scenes into `fits`, with exit code 0.
9. **A lost line.** Without the line that marks `loading`, `report -b 1G` on the demo exits with 0 in place of 3.
10. **A file that's mapped twice.** One of 16 MiB is listed as `unload 32.0 MiB`, and counts twice in Loaded.

## 2027-01-08, of d4a244e
The code is the same as in the review above, so its three bugs are still open. Here are five more, numbered on from those. I looked where it didn't, and mostly at the recorder.

### What I tried
- **What a game can do:** `madvise` hints, `msync`, io_uring, a page that stays in the TLB, `exec`, `vfork`, short-lived threads, a launcher script, and mappings that only look like files.
- **Stopping:** `timeout`, `nohup`, pairs of signals, a second Ctrl-C on a large game, suspending the recorder, closed or full standard streams, and no `dd`.
- **Marks:** 20,000 lines, split at random bytes among windows of 1ms and 7ms. All were recorded, in order. Also names that have control characters or aren't UTF-8.
- **The recording:** cut at each of 1,305 bytes, and reported, moved, replaced or removed while it was being made.
- **Size:** 2,000 recordings in a plan, 500 window lengths, and 50,000 files with 201 roots. Each took under a second.

### Bugs
**4. Memory that the game keeps using can be called cold, with no warning.**
- Input: a game maps a 16 MiB level.pak. Every 16 ms it reads each page, and then calls `madvise(MADV_COLD)` on it, a hint that frees nothing. Record for 3.6s with `-w 1s`.
- Right answer: NOTES.md's rule 6 says that it doesn't read as untouched. So the scene is over a budget of 10M, and level.pak isn't unloaded. README.md's exceptions are for freed memory, a machine that's short of memory, and another tool, and this is none of those.
- What it did: `report -b 10M` said `within budget`, listed level.pak as cold throughout, and exited with 0. `plan --memory 10M` said `unload 16.0 MiB level.pak`, called it never seen in use, and exited with 0.
- Another input: a game keeps reading from disk into a 64 MiB buffer that's registered with io_uring (`IORING_OP_READ_FIXED`, with `O_DIRECT`), and doesn't read the buffer itself. That was called cold throughout, and not shown as unmeasured.
- The kernel's flags show neither use, so the owner may prefer to make these stated limits.

**5. A second Ctrl-C can kill the recorder of a large game, and lose the recording's end.**
- Input: a game has 12 GiB and 60,000 mappings, so that its list takes about 0.25s to read. Record with `-w 1s`. It first reads a 24 MiB boss.pak in the second window. Send SIGINT as that window's reading begins, and again 0.25s later.
- Right answer: NOTES.md says that the reading is taken again as the last one, and a further Ctrl-C is ignored. So the recording is complete, and boss.pak gets a warning and isn't unloaded. One SIGINT gave that in 8 of 8 tries.
- What it did: in 8 of 8 tries, SIGINT killed `record`, with no message, and the recording stops at a `clear`. With `--min-windows 1`, `report -b 1G` exits with 3, as cut short, and calls boss.pak cold with no warning. `plan --memory 1G` unloads it.
- With the default windows, and two SIGINTs 0.21s apart at a random moment in the first 2 seconds, it was killed in 5 of 40 tries. I saw none in 100 tries on games that had only the memory or only the mappings.

**6. A game that's still running can be taken to have ended.**
- Input: a game's first thread calls `pthread_exit`. From then on, each thread sleeps for 4 ms, starts the next, and exits, so one is always running. Record with `-w 100ms`.
- Right answer: NOTES.md says that a game has ended when its last thread has, so recording goes on.
- What it did: in 3 of 20 tries of 2 seconds, `record` said `the game has ended`, and exited with 0. The recording counts as complete: one that was meant to last 3s has 0.4s, and `report -b 1G` exits with 0. With threads of 1 ms, 17 of 20 tries were refused, as `isn't running`. I saw none in 10 tries with threads of 16 ms.
- It also happened in 1 of 10 tries with `-w 1ms`, on a game that calls `execv` from a second thread every 20 ms. Few real games would do either.

**7. `plan` pools different programs whose names begin alike.**
- Input: record `SpaceAdventure-client` and `SpaceAdventure-server`, and give both recordings to `plan --memory 1G`.
- Right answer: exit code 2, since README.md says that the recordings need the same program.
- What it did: it printed `Plan for SpaceAdventure-`, pooled their scenes, and exited with 0.

**8. Shared memory can be listed as a file to unload.**
- Input: a game maps 8 MiB of a temporary file, wayland-shared-Ab12Cd, with `MAP_SHARED`, and unlinks it before recording starts, which is an old way to share memory. It also maps 1 MiB from `memfd_secret`. It uses neither afterwards.
- Right answer: NOTES.md says that shared memory is listed as other memory, and not as a file. There's no file called /secretmem at all.
- What it did: both are under `Files cold throughout`. Without `--root`, `plan --memory 1M` lists both as never seen in use, and says `unload 1.0 MiB /secretmem`, and the same of the other.

### For the owner to decide
These go on from the ten above. I tried each, and none breaks a stated rule.

11. **Memory that's given back with `MADV_FREE`.** A game wrote 64 MiB and gave it back, about ten times a second, as some allocators do. It stayed loaded, but read as 68 KiB touched, and passed a budget of 10M with exit code 0. README.md only says that freed memory is missed, and this still shows as loaded.
12. **A launcher's PID.** With a `run.sh` that starts the game and waits, the shell was measured, and passed a budget of 5M with exit code 0. The game touches 11.2 MiB. Only the report's title shows it. Should `record` warn of a child that's much larger?
13. **A file that's renamed during play.** boss.pak was cold in the first scene, became boss.pak.old, and was then read all the time. The plan called boss.pak never seen in use, and exited with 0.
14. **`--top` can hide a warning.** With 15 larger cold files, one that the last reading saw touched is in `and another 24.0 MiB` and in `Cold here`, and the text has no warning anywhere.
15. **A suspended recorder.** After it was stopped for 5 seconds, a window of 1s that lasted 5.47s was valid. It turned 11.2 MiB, within a budget of 20M, into `OVER by 35.2 MiB`. Only `Lasted` shows why.
16. **A recording that's removed or replaced during play.** `record` goes on, and only says so at the stop, with exit code 2, when the play since is lost. Its message has advice for programmers, such as `remove it with Disk.unlink`. Moving the recording does no harm.
17. **The lock's folder is removed during play.** A second recorder was then let in, and the first one read 2.2 MiB in place of 11.2 MiB, which was within a budget of 5M. Neither said anything.
