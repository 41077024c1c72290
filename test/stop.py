#!/usr/bin/env python3
# Uses a file just before a recording is stopped, on the real kernel. This script is the game.
import json
import mmap
import os
import pty
import signal
import subprocess
import time

from recorders import PROGRAM, record_command, wait_until, written

MIB = 1 << 20


def load_file(name, size):
    with open(name, "w+b", buffering=0) as file:
        file.write(bytes(size))
        os.fsync(file)
        return mmap.mmap(file.fileno(), size, mmap.MAP_SHARED | mmap.MAP_POPULATE, mmap.PROT_READ)


def warnings(cold):
    paks = [region for region in cold if region["name"].endswith(".pak")]
    return {os.path.basename(pak["name"]): pak["touched_in_discarded"] for pak in paks}


# Closing a terminal fails the read of it, and sends SIGHUP if it's the controlling one. At a shell's
# prompt, the signal comes later, by way of the shell.
def start_at_terminal(command, is_controlling):
    master, slave = pty.openpty()
    prefix = ["setsid", "--ctty"] if is_controlling else []
    recorder = subprocess.Popen(prefix + command, stdin=slave, stdout=slave, stderr=slave)
    os.close(slave)
    return recorder, master


boss, movies = load_file("boss.pak", 24 * MIB), load_file("movies.pak", 32 * MIB)
for stop in ["EOF", "SIGINT", "SIGTERM", "SIGHUP", "terminal", "controlling terminal"]:
    out = f"{stop}.jsonl"
    command = record_command(os.getpid(), out, "-w", "1s")
    if stop.endswith("terminal"):
        recorder, terminal = start_at_terminal(command, stop != "terminal")
    else:
        recorder = subprocess.Popen(command, stdin=subprocess.PIPE)
    wait_until(recorder, lambda: written(out).count('"clear"') >= 4)

    time.sleep(0.4)  # This is well clear of both ends of the fourth window.
    assert not any(boss[:: mmap.PAGESIZE])
    if stop == "EOF":
        recorder.stdin.close()
    elif stop.endswith("terminal"):
        os.close(terminal)
    else:
        recorder.send_signal(signal.Signals[stop])
    assert recorder.wait(30) == 0, (stop, recorder.returncode)

    found = json.loads(subprocess.check_output([PROGRAM, "report", out, "-b", "20M", "--json"]))
    [scene] = found["scenes"]
    assert scene["verdict"] == "within_budget"
    for cold in [found["cold_files"], scene["cold"]]:
        assert warnings(cold) == {"boss.pak": True, "movies.pak": False}, (stop, warnings(cold))
    assert (scene["curve"][0]["windows"], scene["discarded_windows"]) == (3, 1)
