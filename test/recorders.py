# What the scripts share. It has no #! line, so it isn't run as one.
import os
import time
from pathlib import Path

PROGRAM = os.environ["PROGRAM"]


def record_command(pid, out, *options):
    return [PROGRAM, "record", str(pid), "-o", out, *options]


def written(path):
    return Path(path).read_text() if Path(path).exists() else ""


# A script waits for the recording and not for the clock, so a slow machine can't fail it.
def wait_until(recorder, is_done, limit_seconds=30, pause_seconds=0.01):
    deadline = time.monotonic() + limit_seconds
    while not is_done():
        assert recorder.poll() is None, "the recording ended too soon"
        assert time.monotonic() < deadline, "the recorder made no progress"
        time.sleep(pause_seconds)
