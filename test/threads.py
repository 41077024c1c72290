#!/usr/bin/env python3
# Records a process on the real kernel while its threads end, the first one among them.
import subprocess
import sys
import time
from pathlib import Path

from recorders import record_command, wait_until, written

# The first line of input ends a worker, the second ends the main thread, and the third the game.
GAME = """
import ctypes, os, threading
def play():
    input()
    os._exit(0)
worker = threading.Thread(target=input)
worker.start()
print(worker.native_id, flush=True)
worker.join()
input()
threading.Thread(target=play).start()
ctypes.CDLL(None).pthread_exit(None)
"""

game = subprocess.Popen(
    [sys.executable, "-c", GAME], stdin=subprocess.PIPE, stdout=subprocess.PIPE, bufsize=0
)
worker = int(game.stdout.readline())


def record(pid, out, *options):
    command = record_command(pid, out, "-w", "20ms", *options)
    return subprocess.Popen(command, stdin=subprocess.PIPE)


# A reading of a thread that has ended has no regions.
def windows():
    return written("run").count('"[stack]"')


def wait_for_windows():
    wanted = windows() + 3
    wait_until(recorder, lambda: windows() >= wanted)


recorder = record(worker, "run")
wait_for_windows()

game.stdin.write(b"\n")
wait_until(recorder, lambda: not Path(f"/proc/{worker}").exists())
wait_for_windows()
assert record(game.pid, "second").wait(30) == 2

game.stdin.write(b"\n")
wait_until(recorder, lambda: "zombie" in Path(f"/proc/{game.pid}/status").read_text())
wait_for_windows()

game.stdin.write(b"\n")
assert recorder.wait(30) == 0 and game.wait() == 0
assert windows() == written("run").count('"reading"')

# After a line of input, each of this game's threads starts the next one and exits.
RELAY = """
import ctypes, threading, time
def relay():
    time.sleep(0.001)
    threading.Thread(target=relay).start()
input()
threading.Thread(target=relay).start()
ctypes.CDLL(None).pthread_exit(None)
"""

# The looks for its exit during a long window mustn't miss them all, or miss the exit.
game = subprocess.Popen([sys.executable, "-c", RELAY], stdin=subprocess.PIPE, bufsize=0)
try:
    Path("run").unlink()
    recorder = record(game.pid, "run", "-w", "10m")
    wait_until(recorder, lambda: windows() == 1)
    game.stdin.write(b"\n")
    time.sleep(3)
    assert recorder.poll() is None, "the recording ended before the game did"
finally:
    game.kill()
assert recorder.wait(30) == 0
