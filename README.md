# touched
Measures how much of a running game's memory each scene really uses, on Linux. While a tester plays, it clears the kernel's recently-used page flags, and reads them back after windows of several lengths. The report has a curve of touched memory for each scene and region, the scenes that are over a budget, and the loaded files that stayed cold. A plan pools several testers' recordings, and says what to unload from each scene.

Build it with `stet release -o out/touched`. It needs `dd` on the PATH, and has to run as the game's user or as root.

## Recording
    touched record PID -o play.jsonl --scene menu

At each scene change, enter the new scene's name. Ctrl-D, Ctrl-C, closing the terminal or the game's exit ends the recording. The windows are 100ms, 300ms, 1s, 3s and 10s, unless you give your own, as in `-w 1s -w 30s`.

When you stop it, by the end of input, SIGINT, SIGTERM or SIGHUP, the window that's open is read once more. That's a discarded window of the scene in which it began, so it can warn that a cold region was touched, and counts toward no curve, verdict, coverage or cold list. The recording is then complete, and a further Ctrl-C is ignored. If the game exits, `record` stops within half a second, unless a reading is under way, and the window that's open goes [unread](#unread-windows).

Mark `loading` before a transition, and the next scene once it has loaded, so that loading counts toward neither scene. Start after the game has loaded, and stop before it quits, since a file is only cold throughout if it was loaded throughout.

To mark scenes from a hotkey, run `mkfifo marks`, add `<> marks` to the command, and have the key run `echo forest > marks`.

## Reporting
    touched report play.jsonl --budget 4.5G --allow-short loading

| Exit code | Meaning |
|-|-|
| 0 | The recording is complete, some scene is within the budget, and every other is too, or is only undersampled and excused. |
| 1 | A scene is over the budget. |
| 2 | There was an error. |
| 3 | No scene is over, but the recording was cut short or is still being made, a scene is undersampled and isn't excused, or every scene is undersampled. Standard error has a line for each reason. |

`--allow-short NAME` excuses the scene of exactly that name, and may be repeated. That scene is still shown as undersampled, and can still be over the budget. A name that wasn't played is no error.

`--top N` sets how many regions each list shows, and `--json` prints them all, in bytes, as in [this example](src/golden/report.json).

This tries `record` and `report` on a stand-in game, and takes 9 seconds:

    mkdir -p tmp/demo && cd tmp/demo && cc -O1 -o game ../../test/game.c
    (sleep 5; echo forest; sleep 4) | ./game > /dev/null &
    sleep 1
    (sleep 3.8; echo loading; sleep 0.4; echo forest; sleep 3.5) |
      ../../out/touched record $! -o play.jsonl --scene menu -w 100ms -w 1s
    ../../out/touched report play.jsonl --budget 40M --top 3

Its report begins like this:

    Memory touched by game, against a budget of 40.0 MiB

    Scene    Played     Loaded   Touched  Verdict
    menu       3.8s  113.3 MiB   3.2 MiB  within budget
    loading    0.4s  113.3 MiB   3.2 MiB  undersampled
    forest     3.5s  113.3 MiB  65.2 MiB  OVER by 25.2 MiB

    Files cold throughout:
      32.0 MiB  …/tmp/demo/movies.pak

Each scene then has its curve, and a row for each region. An amount is the most that any one valid window of that length touched. `Lasted` is the longest that such a window took, with the time to clear and read the flags, which is about 100 ms for a game of 8 GiB.

If `--top` leaves regions out of a scene's table, a last row gives their total:

      Loaded     100ms        1s  Region
    64.0 MiB  10.0 MiB  20.0 MiB  [heap]
    56.0 MiB   3.0 MiB   9.0 MiB  3 more regions

Each of its amounts is the most that one valid window had in those regions together, or `-` if no valid window of that length had any of them. **That can be less than the sum of their own rows,** since regions peak in different windows, and windows are never added up. To work it out, a text report keeps every change in each region's amounts. For an hour of 1,500 regions, it needs from 35 MB of memory to about 120 MB, if they all change in every window.

### Unread windows
A verdict in the first table can end with a note, as in `within budget (1 window unread)`. **A file that's called cold in that scene, or throughout, may have been used in that window,** and so may one that a plan says to unload there, or never saw in use. Nothing saw that stretch of play, so no warning can name the file. Play the scene again before you rely on those lists. The count changes no amount, verdict, list or exit code, so have a script look at `unread_windows` in `--json`.

A window is *unread* if its clear is followed by another clear, or by the recording's end, with no discarded reading and no reading of the longest length between them. It counts once, for the scene in which it began, and `plan` adds up the recordings' counts. A recording that's cut short has no end, so its open window isn't counted. The usual cause is that the game exited, so stop recording before you quit.

## Planning
    touched plan ann.jsonl bo.jsonl --memory 4.5G --root /opt/game --root /opt/qa/build

`report` judges what's touched, but a console has to hold what's loaded. `plan` pools scenes of the same name, and says what each has to do without. The recordings need the same program and window lengths, and no two may have the same bytes. `--min-windows`, `--allow-short` and `--json` work as in `report`.

For the demo above, `touched plan play.jsonl --memory 64M --root "$PWD"` prints:

    Plan for game, to fit in 64.0 MiB

    Scene       Loaded      After  Verdict
    menu     113.4 MiB   81.4 MiB  TOO BIG by 17.4 MiB
    loading  113.4 MiB  113.4 MiB  undersampled
    forest   113.4 MiB   81.4 MiB  TOO BIG by 17.4 MiB

    Files never seen in use:
      32.0 MiB  movies.pak

    == menu ==
      unload  32.0 MiB  movies.pak
      stream  14.0 MiB  level.pak
      stream   8.0 KiB  game

    == forest ==
      unload  32.0 MiB  movies.pak
      stream   8.0 KiB  game

- **Loaded** is the most that one valid window had loaded, and **After** the most that one would have had without the files to unload. A scene `fits`, `fits after unloading` or is `TOO BIG`.
- **Unload** lists spare files, largest first, until the scene fits. A file is spare if it's cold in the pooled scene, and no discarded window that began there saw it touched.
- **Stream** lists up to five other files for a scene that's still too big. Each has its idle memory: the least of loaded less touched, in the valid windows that had it. Streaming doesn't lower After.
- **Files never seen in use** are spare in some scene, and no window of any recording saw them touched.
- **An undersampled scene** lists no files. It's too big, even if excused, when one of its valid windows touched more than `--memory`. It then reads `TOO BIG by 40.0 MiB, undersampled`.

A file goes by its whole path. With `--root`, only files below those folders are listed, each by its path below the longest that matches, so that different installs pool. Files that get the same name count as one, and all other memory still counts as loaded. Each recording has to show a file below some root.

**Paths and scene names, even `start` and `scene 2`, are matched as written.** One tester's `scene 2` is pooled with another's, wherever each of them was, and `Forest` isn't `forest`, so agree on names first. Give each root as the recording spells it: a whole path, with no links or `..` in it.

| Exit code | Meaning |
|-|-|
| 0 | Every recording is complete, some scene fits, perhaps after unloading, and every other does too, or is only undersampled and excused. |
| 1 | A scene is too big. |
| 2 | There was an error. It names any recording at fault, and there's no plan. |
| 3 | No scene is too big, but there's a reason not to pass, as in `report`. Each incomplete recording gets the line `touched: cut short: FILE`. |

## Limits
### What it can't see
- **Use that the kernel's flags don't show reads as untouched,** with no warning. That's so of memory that the game uses and then gives `MADV_COLD`, and of a buffer that only io_uring fills. A scene can then pass a budget that it's over, and a file that's read in every frame can be called cold and listed to unload.
- **Memory that's given back with `MADV_FREE`,** as some allocators do, stays loaded but reads as untouched, however often the game writes it first.
- **A whole scene may touch more than its fullest window.** If a curve is still rising at its end, record again with a longer window.
- **Cold means that no valid window saw a touch.** A touch can be missed while the flags are being read for the last time and cleared again, and nothing is measured after a scene's last valid window. The report says how much of each scene is covered, without those times, and warns if a discarded window saw a cold region touched. That warning is given for the whole recording and the scene that was left, and not for the one that was entered.
- **A window that a mark or the stop cuts can't always be read.** That's so if the game has ended, or if a signal comes during its clear. The last reading is given up if the list of mappings can't be read, takes over 5 seconds, or overlaps 50 times running, and so is a second try at a window that a mark cuts. The window is then shown as unread, but a file that's only used in it is still cold, and can be listed to unload with exit code 0.
- **Only mapped files have names.** A file that the game reads into a buffer counts as that buffer.
- **A file that's renamed during play is two files.** Its old name can be called never seen in use, while it's used under the new one.
- **Other processes aren't measured.** Given the PID of a launcher script, it measures the shell, which passes almost any budget. Check the program's name in the report's title.
- **Memory that's freed before a reading is missed.** So a streamed file can be called cold, and listed to unload, if the game drops each part after using it, and leaves another part loaded.
- **A region is only cold as a whole,** and the kernel joins neighbouring unnamed mappings. So an unused allocation beside a busy one shows only as a row with much more loaded than touched.
- **A paused game touches little,** so its scene can pass, and a plan can unload the files that it needs. Mark a pause as a scene of its own.
- **GPU and other device memory, and hugetlbfs pages,** have no usable flags. They're shown as unmeasured, and aren't in a verdict or an exit code, of `report` or of `plan`.
- **Some memory reads too high.** A huge page counts whole. A page that's mapped twice counts twice, in a cold size and a plan too, and so can one that the game moves with `mremap` during a reading. A file such as the C library can read as touched because another process used it.
- **A machine that's short of memory reads too low,** since the kernel then clears the flags itself. So does a game whose flags another tool is clearing.

### In a recording
- **A stop waits for an ordinary reading that's under way,** however long the kernel takes, and for the disk. Only a signal such as SIGKILL is quicker, and that cuts the recording short.
- **A running game can be taken to have ended,** if its first thread has exited and the others last a few milliseconds each, or if it keeps calling `exec` from another thread. `record` then refuses it, or stops early with a recording that counts as complete.
- **Suspending the recorder stretches a window,** which is still valid, and can put a scene over the budget. Only `Lasted` shows it.
- **A recording that's removed or replaced during play is lost.** `record` only says so at the stop, with exit code 2 and a message that's meant for programmers. Moving it does no harm.
- **Removing /tmp/touched-PID during play lets a second recorder in.** Each then clears the other's flags and reads too low, and neither says so.
- **A line that's lost from a recording may go unnoticed,** since there are no checksums. Without a mark's line, the window that it cut counts as valid, and its scene is pooled with the one before, so a short scene can pass. Without a reading's line, the only window that was over the budget can be gone, or a region's only touch, so a scene can pass or a file be called cold. A zero byte ends the recording at its line, and it then counts as cut short.

### In a report or a plan
- **`--top` can hide a warning.** A cold file that's left out of the lists has none in the text, even if a discarded window saw it touched. `--json` has them all.
- **Some shared memory is listed as a file,** and can be listed to unload, such as /secretmem, or a temporary file that was unlinked. `--root` keeps it out of a plan, unless it's below a root.
- **A plan only knows what was played.** A room that no tester found may need a spare file.
- **In a plan, a window that a mark cuts protects only the scene in which it began.** So a file that a scene only uses before its mark arrives can be listed to unload there.
- **Without `--root`, different installs share no files,** and `plan` doesn't warn of that. One tester's file can be called never seen in use, though another used it under another path.
- **An excused scene can pass with more loaded than `--memory`,** since an undersampled scene is only too big if it touched more.
- **A program is known by the first 15 bytes of its name,** which is all that the kernel keeps. So `plan` pools SpaceAdventure-client with SpaceAdventure-server.
- **`plan` pools a recording and a copy that's shorter, or has CRLF line ends.** Their bytes differ, so they're taken for two testers' runs, and their shared windows count twice toward `--min-windows`.

### For the game
Each clear resets the game's soft-dirty bits, if the kernel has them. That costs the game a minor fault for each page that it then writes, and would confuse a tool such as CRIU.

## What's proved
The proofs are about what the windows saw, so all of "Limits" still applies. A window is *valid* if no scene change was marked between its clear and its reading, and it isn't the last reading. Any other is *discarded*.

**The report's figures,** for any events that a recorder could write. src/history.stet says what the events mean, and src/promises.stet what the report has to say.
- A report is made from every event that's read from the recording, in order. Play begins in the header's first scene, and just the scenes that were played are reported.
- A valid window counts once, toward the scene being played. A discarded one, such as the last reading, changes no touched amount, verdict or cold list.
- Each touched amount, for a scene or a region, is one that a single valid window saw, and no valid window of that length saw more.
- Each of a scene's regions is in exactly one row of its table: its own, or the last. `--top` changes no verdict or exit code, and no amount in a region's own row. Laying those rows out as text is only tested.
- Each amount in the last row is the most that one of the scene's valid windows had in those regions together. It never shows more touched than the whole game touched in one window.
- A scene is over budget exactly when one of its valid windows touched more than the budget.
- `report` exits with 2 if it can't load the recording or print. Otherwise it exits with 1 if any valid window is over the budget. If none is, it exits with 0 when the recording is complete, some scene isn't undersampled, and each one that is has been excused. In every other case it exits with 3.
- A scene is undersampled exactly when it has too few valid windows of the longest length. It's then never within budget, and has nothing cold.
- In any other scene, a region is cold exactly when every valid window had it loaded and untouched. What's cold throughout follows the same rules, over all of the recording's valid windows.
- A cold region is in its list once, with the least that any of those windows read as loaded.
- A scene's count of unread windows is exactly those that began there, as "Unread windows" defines them. The touched amounts, verdicts, cold lists and exit code above don't depend on it.

**A plan's figures,** for the events that were pooled. src/plan_promises.stet says what a plan has to say. A file here is a name in the plan, so a touch in another install only protects it if `--root` gives both the same name. These rules hold for whatever memory and number of windows the planner is given. That it's given your `--memory` and `--min-windows` is only tested.
- Reading a recording pools each of its events, in order, after a mark of its first scene. Giving files their names in the plan changes no window's totals, adds up what's loaded under one name, and hides no touch.
- No file is unloaded from a scene if a window that began there, valid or discarded, saw it touched. No window at all saw a touch of a file that's listed as never seen in use.
- A scene is said to fit exactly when it isn't undersampled, and each of its valid windows would have fitted without the files to unload. An undersampled one is too big exactly when a valid window touched more than the memory.
- Loaded and After are each the most that one valid window had, with and without those files.
- The files to unload are the largest spare ones, each once and with its cold size. The list stops as soon as the scene fits, or when no spare file is left.
- A scene's count of unread windows is the sum of the recordings' counts, and Loaded, After, the verdicts and the sizes to unload don't depend on it. That each recording gives the count that `report` would is only tested.
- `plan` exits with 2, and prints no plan, if the recordings are refused. It also exits with 2 if it can't print. Otherwise its exit code is as in the table, given the plan's scenes and which recordings were found to be complete.

**Adding up a reading.** Once the kernel's list of mappings has been parsed and accepted, each measured mapping counts once, in the total and in its own region. A region only reads as untouched if each of its measured mappings did.

**The recorder's order.** It measures in *sweeps*: one clear, and then a reading at each window length.
- A sweep's clear is written before it begins, and the flags are only read once it has succeeded.
- Each window that a sweep writes holds the latest reading. Before it's written, the tester's input is read again, and the marks from that are written, once each and in order.
- Once the sweeps are over, a reading is only written as the last reading. The recording then gets its end even if that reading fails.
- When the recorder returns, its last event is the recording's end, unless the disk failed, or a call on the game failed and a wait for a stop then saw none. Whatever becomes of the input, it's never the cause. That each stop is seen, and that no signal kills the recorder first, is only tested.

## What's only tested
- **Timing:** that a mark which has arrived is seen by that read, that no valid window follows a signal, that the open window is read once more or given up promptly, and that each window is read, and has its length. A simulated machine tries a mark, a signal and the game's exit at each millisecond of two sweeps, a touch and a stop at each millisecond of one, and generated scene changes among slow clears, stalled reads and overlapping lists.
- **Stopping:** that any stops leave a complete recording, whatever they interrupt. The simulated machine tries generated runs of them, one as soon as the file exists, and each kind with a clear or a reading that fails.
- **Parsing:** the command line and its defaults, marks, and the kernel's text, including which mappings can be measured and which regions are files. Generated tests check that an unnamed scene is always new, and that no page counts twice when mappings split and merge as they're listed.
- **Following the game:** that it has one recorder, which goes on until its last thread ends, and stops within half a second of that.
- **The recording file:** that it reads back, is never overwritten, and can be reported after a kill, a disk fault or a power cut.
- **The report's other figures:** visits, times, what a scene or a region had loaded, unmeasured memory, the warnings about discarded windows, and the order of lists. All but the unmeasured memory are compared with a plain model on generated playtests.
- **The rest of a plan:** that every recording given is read, which ones are refused or complete, which window length is the longest, and how a root is spelled. The files to stream, the sizes of those never seen in use, and the order of scenes and of ties are compared with a plain model on generated playtests. Those are also shuffled, to check that the order of recordings changes no amount, verdict or list of files.
- **Printing** the figures. Whole reports and plans are compared, as text and as JSON. `report`'s reasons for exit 3 are compared with a model.
- **The real kernel:** test/live.py checks the amounts, and that busy memory never reads as untouched. test/threads.py ends a game's threads in turn. test/stop.py uses a file just before each kind of stop, including a closed terminal. test/large.py tries 60,000 mappings, and an hour's recording, for a report and a plan, and presses Ctrl-C every millisecond.

Each reading in a recording is also checked as it's loaded: its regions have to add up to its total, and none may have more touched than loaded.
