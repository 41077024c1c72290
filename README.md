# touched
`touched` helps a studio fit a Linux game into a console's smaller memory. While a tester plays and marks each scene change, it measures how much of the game's memory is really used. It then reports which scenes are over a budget and which loaded files were never used, and plans what to unload from each scene.

It needs `dd` on the PATH, and has to run as the game's user or as root. Read [the first of its limits](#a-file-thats-needed-can-look-unused) before you unload anything.

## Try it
Run these commands in one shell, from the top of this project. First build the tool, and a stand-in game, which needs a C compiler:

    stet release -o out/touched
    export PATH="$PWD/out:$PATH"
    mkdir -p tmp/demo && cd tmp/demo && rm -f play.jsonl
    cc -O1 -o game ../../test/game.c

Next, record the game for nine seconds. A tester would type each scene's name, but here a script does, so paste these lines together:

    (sleep 5; echo forest; sleep 4) | ./game > /dev/null &
    sleep 1
    (sleep 3.8; echo loading; sleep 0.4; echo forest; sleep 3.5) |
      touched record $! -o play.jsonl --scene menu -w 100ms -w 1s

Then ask which scenes touch more than 40 MiB:

    touched report play.jsonl --budget 40M

The report begins like this, and goes on to each scene's curve and regions. Your amounts may differ a little, as the C library's do.

    Memory touched by game, against a budget of 40.0 MiB

    Scene    Played     Loaded   Touched  Verdict
    menu       3.8s  113.3 MiB   3.2 MiB  within budget
    loading    0.4s  113.3 MiB   3.2 MiB  undersampled
    forest     3.5s  113.3 MiB  65.2 MiB  OVER by 25.2 MiB

    Files cold throughout:
      32.0 MiB  …/tmp/demo/movies.pak

Finally, ask what to unload so that each scene has no more than 90 MiB loaded:

    touched plan play.jsonl --memory 90M --root "$(pwd -P)" --allow-short loading

It prints this plan:

    Plan for game, to fit in 90.0 MiB

    Scene       Loaded      After  Verdict
    menu     113.3 MiB   81.3 MiB  fits after unloading
    loading  113.3 MiB  113.3 MiB  undersampled
    forest   113.3 MiB   81.3 MiB  fits after unloading

    Files never seen in use:
      32.0 MiB  movies.pak

    == menu ==
      unload  32.0 MiB  movies.pak

    == forest ==
      unload  32.0 MiB  movies.pak

## What the words mean
- A **sweep** clears the kernel's recently-used page flags once, and reads them back after each of several lengths of time. The time from the clear to one reading is a **window**.
- A window is **discarded** if a scene change was marked during it, or if it's the last reading, which is taken when you stop. Any other is **valid**. Only valid windows count toward a scene, though a discarded one can warn that a cold region was touched. Visits to scenes of the same name are pooled.
- A **touched** amount is the most that any one valid window saw in use. Windows are never added up.
- A scene is **undersampled** if it has fewer than three valid windows of the longest length, unless `--min-windows` gives another number. It can be over the budget, but never passes, and has nothing cold.
- A region, such as a file or the heap, is **cold** in a scene if every valid window there had it loaded and untouched. It's cold throughout if the same holds of the whole recording, and that isn't undersampled.
- A window is **unread** if another clear or the recording's end follows its clear, with no discarded reading and no reading of the longest length in between. It counts once, for the scene in which it began. A recording that's cut short has no end, so its open window isn't counted.

## Recording
    touched record PID -o play.jsonl --scene menu

Enter the new scene's name at each scene change. Ctrl-D, Ctrl-C, SIGTERM, closing the terminal or the game's exit ends the recording. The windows are 100ms, 300ms, 1s, 3s and 10s, unless you give your own, as in `-w 1s -w 30s`.

Mark `loading` before a transition, and the next scene once it has loaded, so that loading counts toward neither scene. Start after the game has loaded, since a file is only cold throughout if it was loaded throughout. Stop before the game quits, or the open window goes unread.

To mark scenes from a hotkey, run `mkfifo marks`, add `<> marks` to the command, and have the key run `echo forest > marks`.

## Reporting
    touched report play.jsonl --budget 4.5G --allow-short loading

`--allow-short NAME` excuses the scene of exactly that name for being undersampled, and may be repeated. `--top N` sets how many regions each list shows, and `--json` prints them all, in bytes, as in [this example](src/golden/report.json).

A table that leaves regions out ends with a row such as `9 more regions`. It has the most that one valid window had in those regions together, which can be less than the sum of their own rows. `Lasted` is the longest that a window really took, with the time to clear and read the flags, which is about 100 ms for a game of 8 GiB.

## Planning
    touched plan ann.jsonl bo.jsonl --memory 4.5G --root /opt/game --root /opt/qa/build

`report` judges what's touched, but a console has to hold what's loaded. `plan` pools several testers' scenes, and says what each has to do without. The recordings need the same program and window lengths, and no two may have the same bytes. `--min-windows`, `--allow-short` and `--json` work as in `report`.

- **Loaded** is the most that one valid window had loaded, and **After** is the most that one would have had without the files to unload.
- **Unload** lists spare files, largest first, until the scene fits. A file is spare if it's cold in the pooled scene, and no discarded window that began there saw it touched.
- **Stream** lists up to five other files for a scene that's still too big. Each has its idle memory, which is the least of loaded less touched in the valid windows that had it. Streaming doesn't lower After.
- **Files never seen in use** are spare in some scene, and no window of any recording saw them touched.
- **An undersampled scene** lists no files. It's too big, even if excused, when one of its valid windows touched more than `--memory`.

A file goes by its whole path. With `--root`, only files below those folders are listed, each by its path below the longest that matches, so that different installs pool. Files that get the same name count as one, and all other memory still counts as loaded. Each recording has to show a file below some root.

Paths and scene names are matched as written. One tester's `start` is pooled with another's, wherever each of them was, and `Forest` isn't `forest`, so agree on names first. Give each root as the recording spells it, with no links or `..` in it.

## Exit codes
| Code | What it means for `report` and `plan` |
|-|-|
| 0 | No scene is over the budget or too big, every recording is complete, some scene isn't undersampled, and each one that is has been excused. |
| 1 | A scene is over the budget, or too big. |
| 2 | There was an error. If a recording is at fault, it's named, and there's no report or plan. |
| 3 | No scene is over or too big, but a recording was cut short or is still being made, a scene is undersampled and isn't excused, or every scene is undersampled. Standard error has a line for each reason. |

## Limits
### A file that's needed can look unused
Any of these can lead you to unload a file that the game uses.

- **A plan only knows what was played.** A room that no tester found may need a spare file.
- **Cold means that no valid window saw a touch.** A touch can be missed while the flags are being read for the last time and cleared again, and nothing is measured after a scene's last valid window. The report says how much of each scene is covered, without those times, and warns if a discarded window saw a cold region touched. That warning is given for the whole recording and the scene that was left, and not for the one that was entered.
- **A window that a mark or the stop cuts can't always be read.** That's so if the game has ended, or if a signal comes during its clear. The last reading is given up if the list of mappings can't be read, takes over 5 seconds, or overlaps 50 times running, and so is a second try at a window that a mark cuts. The scene's verdict in the first table then has a note such as `(1 window unread)`. A file that's only used in that window is still cold, and can be listed to unload with exit code 0. So play the scene again, and have scripts look at `unread_windows` in `--json`.
- **In a plan, a window that a mark cuts protects only the scene in which it began.** So a file that a scene only uses before its mark arrives can be listed to unload there.
- **Use that the kernel's flags don't show reads as untouched,** with no warning. That's so of memory that the game uses and then gives `MADV_COLD`, and of a buffer that only io_uring fills. A scene can then pass a budget that it's over, and a file that's read in every frame can be called cold and listed to unload.
- **Memory that's freed before a reading is missed.** So a streamed file can be called cold, and listed to unload, if the game drops each part after using it, and leaves another part loaded.
- **A paused game touches little,** so its scene can pass, and a plan can unload the files that it needs. Mark a pause as a scene of its own.
- **A machine that's short of memory reads too low,** since the kernel then clears the flags itself. So does a game whose flags another tool is clearing.
- **Removing /tmp/touched-PID during play lets a second recorder in.** Each then clears the other's flags and reads too low, and neither says so.
- **Without `--root`, different installs share no files,** and `plan` doesn't warn of that. One tester's file can be called never seen in use, though another used it under another path.
- **A file that's renamed during play is two files.** Its old name can be called never seen in use, while it's used under the new one.
- **Some shared memory is listed as a file,** and can be listed to unload, such as /secretmem, or a temporary file that was unlinked. `--root` keeps it out of a plan, unless it's below a root.
- **`--top` can hide a warning.** A cold file that's left out of the lists has none in the text, even if a discarded window saw it touched. `--json` has them all.
- **A line that's lost from a recording may go unnoticed,** since there are no checksums. Without a mark's line, the window that it cut counts as valid, and its scene is pooled with the one before, so a short scene can pass. Without a reading's line, the only window that was over the budget can be gone, or a region's only touch, so a scene can pass or a file be called cold. A zero byte ends the recording at its line, and it then counts as cut short.
- **`plan` pools a recording and a copy that's shorter, or has CRLF line ends.** Their bytes differ, so they're taken for two testers' runs, and their shared windows count twice toward `--min-windows`.
- **A program is known by the first 15 bytes of its name,** which is all that the kernel keeps. So `plan` pools SpaceAdventure-client with SpaceAdventure-server.

### An amount or a verdict can mislead
- **A whole scene may touch more than its fullest window.** If a curve is still rising at its end, record again with a longer window.
- **Memory that's given back with `MADV_FREE`,** as some allocators do, stays loaded but reads as untouched, however often the game writes it first.
- **GPU and other device memory, and hugetlbfs pages,** have no usable flags. They're shown as unmeasured, and aren't in a verdict or an exit code, of `report` or of `plan`.
- **Other processes aren't measured.** Given the PID of a launcher script, it measures the shell, which passes almost any budget. Check the program's name in the report's title.
- **An excused scene can pass with more loaded than `--memory`,** since an undersampled scene is only too big if it touched more.
- **Some memory reads too high.** A huge page counts whole. A page that's mapped twice counts twice, in a cold size and a plan too, and so can one that the game moves with `mremap` during a reading. A file such as the C library can read as touched because another process used it.
- **Suspending the recorder stretches a window,** which is still valid, and can put a scene over the budget. Only `Lasted` shows it.
- **Only mapped files have names.** A file that the game reads into a buffer counts as that buffer.
- **A region is only cold as a whole,** and the kernel joins neighbouring unnamed mappings. So an unused allocation beside a busy one shows only as a row with much more loaded than touched.

### Running it
- **A running game can be taken to have ended,** if its first thread has exited and the others last a few milliseconds each, or if it keeps calling `exec` from another thread. `record` then refuses it, or stops early with a recording that counts as complete.
- **A recording that's removed or replaced during play is lost.** `record` only says so at the stop, with exit code 2 and a message that's meant for programmers. Moving it does no harm.
- **A stop waits for an ordinary reading that's under way,** however long the kernel takes, and for the disk. Only a signal such as SIGKILL is quicker, and that cuts the recording short.
- **Each clear resets the game's soft-dirty bits,** if the kernel has them. That costs the game a minor fault for each page that it then writes, and would confuse a tool such as CRIU.
- **A text report keeps every change in each region's amounts.** For an hour of 1,500 regions, it needs from 35 MB of memory to about 120 MB, if they all change in every window.

## What's proved
The proofs are about what the windows saw, so all of the limits still apply. src/history.stet says what a recording's events mean, and src/promises.stet and src/plan_promises.stet say what a report and a plan have to show.

**A report** is made from every event that's read from the recording, in order, and has just the scenes that were played.
- A valid window counts once, toward the scene being played. A discarded one changes no touched amount, verdict or cold list.
- Each touched amount is one that a single valid window saw, and no valid window of that length saw more. That includes a table's last row, which never shows more than the whole game touched in one window.
- A scene is over budget exactly when one of its valid windows touched more than the budget.
- Which scenes are undersampled, what's cold in each scene and throughout, and the counts of unread windows are exactly as defined above. Those counts change no touched amount, verdict, cold list or exit code.
- A cold region is in its list once, with the least that any of those valid windows had loaded.
- Each of a scene's regions is in exactly one row of its table. `--top` changes no verdict or exit code, and no amount in a region's own row.
- Once the command line has been accepted, the exit code is as in the table.

**A plan** pools each event of a recording that's read, in order. These rules hold for whatever memory and number of windows the planner is given. A file here is a name in the plan, so a touch in another install only protects it if `--root` gives both the same name.
- Naming files changes no window's totals, adds up what's loaded under one name, and hides no touch.
- No file is unloaded from a scene if a window that began there, valid or discarded, saw it touched. No window at all saw a touch of a file that's listed as never seen in use.
- A scene is said to fit exactly when it isn't undersampled, and each of its valid windows would have fitted without the files to unload. An undersampled one is too big exactly when a valid window touched more than the memory.
- Loaded, After and the files to unload are as described above, and each of those files is listed once, with its cold size.
- A scene's count of unread windows is the sum of the recordings' counts, and changes none of those.
- The exit code is as in the table, given the plan's scenes, and which recordings were refused or found to be complete.

**The recorder** does its steps in a safe order.
- A clear is written before it begins, and the flags are only read once it has succeeded.
- Each window that a sweep writes holds the latest reading. Before it's written, the tester's input is read again, and the marks from that are written, once each and in order.
- Once the sweeps are over, a reading is only written as the last reading, and the recording gets its end even if that reading fails.
- When the recorder returns, the recording has its end, unless the disk failed, or a call on the game failed and a wait for a stop then saw none.
- Once the kernel's list of mappings has been parsed and accepted, each measured mapping counts once, in the total and in its own region. A region only reads as untouched if each of its measured mappings did.

## What's only tested
The tests in src/commands/ run the program on a simulated machine, and the scripts in test/ run it on the real kernel, with up to 60,000 mappings and an hour's recording.

- **Timing** is tested with a mark, a stop or the game's exit at each millisecond of a sweep, and among slow clears, stalled reads and overlapping lists. The tests check that each mark is seen in time, that each window is read and has its length, and that no valid window follows a signal.
- **Stops** are tested to be seen, never to kill the recorder, and to leave a complete recording, whatever they interrupt. The open window has to be read once more, or given up promptly.
- **A game** is tested to have one recorder, which goes on until its last thread ends, and stops within half a second of that unless a reading is under way. test/live.py checks the amounts on the real kernel, and that busy memory never reads as untouched.
- **Parsing** is tested for the command line, marks and the kernel's text, including which mappings can be measured and which regions are files.
- **The recording** is tested to read back, never to be overwritten, and to give a report after a kill, a disk fault or a power cut.
- **A report's other figures** are visits, times, loaded and unmeasured memory, the warnings about discarded windows, the order of lists and the reasons for exit code 3. All but the unmeasured memory are compared with a plain model.
- **The rest of a plan** is that it gets your options, the longest window length, every recording and each one's count of unread windows, which recordings are refused or complete, and how a root is spelled. The files to stream, the sizes of those never seen in use, and the order of scenes and ties are compared with a plain model, and shuffling the play changes no amount, verdict or list of files.
- **Printing** is tested by comparing whole reports and plans, as text and as JSON.

Each reading is also checked as it's loaded: its regions have to add up to its total, and none may have more touched than loaded.
