# Notes

## Open questions
None.

## Rules that must always hold
1. A window that crosses a scene change counts toward no scene.
2. Every touched amount that I'm shown was seen in one window. Windows are never added up.
3. Nothing is called cold unless every valid window showed it loaded and untouched, and there were such windows.
4. A scene is over budget exactly when one of its valid windows touched more than the budget.
5. A short scene is marked as undersampled, and is never passed as within budget.
6. Memory that the game keeps using doesn't read as untouched.
7. A playtest isn't lost: a recording is never overwritten, and one that was cut short can still be reported.
8. `report` exits with 0 only if the recording is complete, some scene is within budget, and every other scene is too, or is only undersampled and excused.
9. The reading taken on stopping can warn me, but never changes a touched amount, a verdict or what's called cold.
10. I'm never told to unload a file from a scene where any tester's window, valid or discarded, saw it touched.
11. A scene is only said to fit if it isn't undersampled, and each of its valid windows would have fitted without the files to unload.
12. The order in which I give recordings changes no amount, verdict, list of files or exit code.
13. Each of a scene's regions is in exactly one row of its table: its own, or the last.
14. `--top` changes no verdict or exit code, and no amount in a region's own row.
15. A window that's open at a mark or a complete recording's end is either read, or shown as unread.
16. The count of unread windows changes no amount, verdict, list of files or exit code.
17. Once recording has begun, the end of input, SIGINT, SIGTERM or SIGHUP leaves a complete recording, however and whenever it comes, so long as the disk takes it.

## Other rules
- `report`'s budget is about touched memory, with loaded memory shown beside it. `plan`'s `--memory` is about loaded memory.
- Cold needs the region loaded in every valid window. So a file that only one level loads can be cold in that level, but not throughout.
- A scene is short if it has fewer than three valid windows of the longest length, unless `--min-windows` says otherwise.
- The scene that's entered gets no warning from the window before it. In a plan too, a window that a mark cuts protects only the scene in which it began.
- A table that leaves regions out ends with a row for them, such as `1,998 more regions`. It's last whatever its size, doesn't count toward `--top`, and is never labelled cold. It has `-` under a length if no valid window of that length had any of them.
- Pages are counted by mapping. So they can count twice or be missed, as README.md lists, which are exceptions to rule 6 and can tip a verdict. So is use that the kernel's flags don't show.
- Recordings have no checksums.
- The note of unread windows is only in the first table, and not in a scene's own heading.
- A scene change happens when its line arrives. Naming the current scene again is a change too, and visits to scenes of the same name are pooled.
- An empty line marks a scene called `scene N`, where it's the Nth mark, or the next number that no earlier scene has. The first scene is `start` unless `--scene` names it.
- The windows of a sweep share one clear. A mark begins a new sweep at once.
- A window is open from the end of its sweep's clear until it has been read. The end of input lets a clear or a reading finish. A signal abandons a clear, which then counts as an unread window, or a reading, which is then taken again as the last one.
- Input that can't be read, as after the terminal is closed, counts as ended. `record` says why, and exits with 0.
- A clear or a reading that fails is an error, and leaves the recording cut short, unless a stop has come by a quarter of a second later.
- Play ends at the stop, so the time that the last reading takes isn't counted as played. Or it ends when the game's exit is seen, which is within half a second unless a reading is under way.
- Recording has begun once its file exists. After the first stop, any further SIGINT, SIGTERM or SIGHUP is ignored. So is one that was ignored when `record` started, as under `nohup`.
- If the game's mappings change as they're listed, so that two of them overlap, the window is read again until they don't. Once a mark has cut it, that's with the last reading's limits, and the next sweep waits for it.
- An undersampled scene is still over budget if one of its windows is. Its valid windows count toward what's cold throughout.
- A region is all the mappings of one path or kernel name, such as `[heap]`. An unnamed mapping is known by its start address, so it's a new region if that moves.
- A byte of a name that isn't UTF-8 is shown as an escape, such as `\x{8a}`. In JSON it's the character U+10FE00 plus that byte.
- Loaded means in RAM or in swap. A mapping with no pages yet isn't listed. A cold region's size is the least that any valid window had loaded, and other loaded sizes are the most.
- Shared memory has a path, but is listed as other memory and not as a file, if that path begins with /memfd:, /SYSV or /dev/.
- K, M and G in a budget are powers of 1,024, and a scene that touches exactly the budget is within it.
- `--json` prints one line, in the form of src/golden/report.json, or of those in src/golden/plans/. Every member is always there, and is null if no valid window measured it. An undersampled scene that isn't over budget has the verdict `unknown`.
- A recording ends before an unfinished last line, or one in which a power cut left zeros. Any other damaged line makes the report fail, and so does an event with an unknown member.
- A thread's id stands for its process, and a game has ended when its last thread has. README.md's limits say when that can be mistaken.
- A process can have one recorder at a time, whoever runs it. The lock is the empty folder /tmp/touched-PID, which is left there.
- `plan` reads every recording even after an error, and prints a line for each that's at fault. One that differs from the first good one, or repeats an earlier one, is named along with that one.
- Recordings have the same window lengths if their headers list the same ones, in any order. To have the same bytes, they have to match past a cut too, so a recording and a shorter copy of it are pooled.
- A root is matched as written, by whole folder names, and needn't exist. It can be `/`, and can't be empty. Shared memory isn't a file even below a root.
- A recording shows a file if any of its windows, valid or discarded, has it. So with `--root`, a recording that has no windows is an error.
- Files that get the same name have their amounts added within each window.
- An undersampled scene that's too big is over by its Loaded less SIZE. It reads `TOO BIG by 40.0 MiB, undersampled`, before any note of unmeasured memory.
- In a plan's lists, a byte of a name that isn't UTF-8 sorts as that byte, and not as its escape.
