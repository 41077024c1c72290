#!/usr/bin/env python3
# Records a process with nearly as many mappings as Linux allows by default, and reports on an
# hour's recording of a game with 1,500 regions. It makes a plan from each too.
import json
import mmap
import os
import signal
import subprocess
import time
from pathlib import Path

from recorders import PROGRAM, record_command, wait_until, written


def report(path, *options, exit_code=0, piped=""):
    command = [PROGRAM, "report", path, "-b", "1G", *options]
    done = subprocess.run(command, stdout=subprocess.PIPE, text=True, input=piped)
    assert done.returncode == exit_code, done.returncode
    return done.stdout


def plan(*arguments, exit_code, piped=b""):
    command = [PROGRAM, "plan", "--json", *arguments]
    done = subprocess.run(command, stdout=subprocess.PIPE, input=piped)
    assert done.returncode == exit_code, done.returncode
    return json.loads(done.stdout)


# Neighbours differ in their protection, so the kernel can't merge them.
blocks = []
for index in range(60_000):
    protection = mmap.PROT_READ | mmap.PROT_WRITE | (mmap.PROT_EXEC if index % 2 else 0)
    blocks.append(mmap.mmap(-1, 4096, flags=mmap.MAP_PRIVATE, prot=protection))
    blocks[-1][0] = 1

command = record_command(os.getpid(), "wide", "-w", "100ms")
recorder = subprocess.Popen(command, stdin=subprocess.PIPE)
wait_until(recorder, lambda: written("wide").count('"clear"') >= 4, 50, pause_seconds=0.2)
recorder.stdin.close()
assert recorder.wait() == 0
assert report("wide", "--top", "100000").count("(cold)") > 59_000
assert plan("wide", "--memory", "1M", exit_code=1)["scenes"][0]["after"] > 60_000 * 4096

# A list that's this long is slow to read, and a tester may press Ctrl-C all the while.
command = record_command(os.getpid(), "impatient", "-w", "1ms")
recorder = subprocess.Popen(command, stdin=subprocess.PIPE, stderr=subprocess.PIPE)
assert recorder.stderr.readline().startswith(b"recording")
time.sleep(0.05)
while recorder.poll() is None:
    recorder.send_signal(signal.SIGINT)
    time.sleep(0.001)
assert recorder.returncode == 0, recorder.returncode
assert json.loads(report("impatient", "--json", exit_code=3))["is_complete"]

lengths = [100, 300, 1000, 3000, 10_000]
regions = {f"/game/{n}.pak": {"loaded": 8192, "touched": n % 2 * 4096} for n in range(1500)}
total = {"loaded": 1500 * 8192, "touched": 750 * 4096}
memory = {"total": total, "unmeasured": 0, "regions": regions}
with open("long", "w") as out:

    def add(at_ms, **what):
        print(json.dumps({"at_ms": at_ms, "what": what}), file=out)

    header = {"program": "game", "pid": 7, "windows_ms": lengths, "first_scene": "level 0"}
    print(json.dumps(header), file=out)
    for sweep in range(360):
        add(sweep * 10_000, type="mark", scene=f"level {sweep // 12}")
        add(sweep * 10_000, type="clear")
        for length in lengths:
            add(sweep * 10_000 + length, type="reading", window_ms=length, memory=memory)

found = json.loads(report("long", "--json", exit_code=3))  # It has no end.
assert len(found["cold_files"]) == 750
assert [scene["touched"] for scene in found["scenes"]] == [750 * 4096] * 30

# A table's last row can't depend on reading the recording twice.
text = report("/dev/stdin", exit_code=3, piped=Path("long").read_text())
assert text.count("  11.6 MiB" + "  2.9 MiB" * 5 + "  1,485 more regions\n") == 30

# A second tester's recording comes through a pipe, which can only be read once.
moved = Path("long").read_bytes().replace(b"/game/", b"/qa/")
options = ["--root", "/game", "--root", "/qa", "--memory", str(800 * 8192)]
planned = plan("long", "/dev/stdin", *options, exit_code=3, piped=moved)
assert len(planned["never_used"]) == 750
assert [len(scene["unload"]) for scene in planned["scenes"]] == [700] * 30
