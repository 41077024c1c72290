# Notes

## Rules that must always hold
1. A window that crosses a scene change, or is read on stopping, counts toward no scene. It can warn me, but never changes a touched amount, a report's verdict or what's called cold.
2. Every touched amount that I'm shown was seen in one window. Windows are never added up.
3. Nothing is called cold unless every valid window showed it loaded and untouched, and there were such windows.
4. Memory that the game keeps using doesn't read as untouched. The only exceptions are among README.md's limits.
5. A scene is over budget exactly when one of its valid windows touched more than the budget, even if it's undersampled.
6. A short scene is marked as undersampled, and is never passed as within budget or said to fit.
7. `report` exits with 0 only if the recording is complete, some scene is within budget, and every other scene is too, or is only undersampled and excused.
8. Each of a scene's regions is in exactly one row of its table: its own, or the last. `--top` changes no verdict or exit code, and no amount in a region's own row.
9. I'm never told to unload a file from a scene where any tester's window, valid or discarded, saw it touched.
10. A scene is only said to fit if each of its valid windows would have fitted without the files to unload.
11. The order in which I give recordings changes no amount, verdict, list of files or exit code.
12. A window that's open at a mark or a complete recording's end is either read, or shown as unread. The count of those changes no amount, verdict, list of files or exit code.
13. A playtest isn't lost: a recording is never overwritten, and one that was cut short can still be reported.
14. Once the recording's file exists, the end of input, SIGINT, SIGTERM or SIGHUP leaves it complete, however and whenever that comes, so long as the disk takes it.

## Other rules
### Recording
- A scene change happens when its line arrives, and begins a new sweep at once. Naming the current scene again is a change too.
- An empty line marks a scene called `scene N`, where it's the Nth mark, or the next number that no earlier scene has. The first scene is `start` unless `--scene` names it.
- A window is open from the end of its sweep's clear until it has been read. The end of input lets a clear or a reading finish. A signal abandons a clear, which then counts as an unread window, or a reading, which is then taken again as the last one.
- If the game's mappings change as they're listed, so that two of them overlap, the window is read again until they don't. Once a mark has cut it, the next sweep waits for it, within the last reading's limits.
- Input that can't be read counts as ended. `record` says why, and exits with 0.
- After the first stop, any further SIGINT, SIGTERM or SIGHUP is ignored. So is one that was ignored when `record` started, as under `nohup`.
- A clear or a reading that fails is an error, and leaves the recording cut short, unless a stop has come by a quarter of a second later.
- Play ends at the stop, or when the game's exit is seen. The time that the last reading takes isn't counted as played.
- A thread's id stands for its process, which can have one recorder at a time, whoever runs it. The lock is the empty folder /tmp/touched-PID, which is left there.

### Regions and sizes
- A region is all the mappings of one path or kernel name, such as `[heap]`. An unnamed mapping is known by its start address, so it's a new region if that moves.
- Shared memory whose path begins with /memfd:, /SYSV or /dev/ is other memory and not a file, even below a root.
- Loaded means in RAM or in swap, and a mapping with no pages yet isn't listed. A report's loaded sizes are the most that any valid window had, except for a cold region's.
- K, M and G in a size are powers of 1,024.
- A byte of a name that isn't UTF-8 is shown as an escape, such as `\x{8a}`, but sorts as that byte in a plan's lists. In JSON it's the character U+10FE00 plus that byte.

### Reports and plans
- A recording ends before an unfinished last line. A line that's damaged, other than by a zero byte, is an error, and so is an event with an unknown member.
- An excused scene is still shown as undersampled, and `--allow-short` may name a scene that wasn't played.
- The row for the regions that `--top` leaves out is last whatever its size, doesn't count toward `--top`, and is never labelled cold. It has `-` under a length if no valid window of that length had any of them.
- A verdict's notes come in the order undersampled, unmeasured, unread. A scene's own heading has only the first.
- `--json` prints one line, in the form of src/golden/report.json, or of those in src/golden/plans/. Every member is always there, and is null if no valid window measured it. An undersampled scene that isn't over budget has the verdict `unknown`.
- An undersampled scene that's too big is over by its Loaded less `--memory`.
- `plan` reads every recording even after an error, and prints a line for each that's at fault. One that differs from the first good one, or repeats an earlier one, is named along with that one.
- Recordings have the same window lengths if their headers list the same ones, in any order. To have the same bytes, they have to match past a cut too.
- A root is matched by whole folder names, and needn't exist. It can be `/`, and can't be empty.
- A recording shows a file if any of its windows, valid or discarded, has it. So with `--root`, a recording that has no windows is an error.
