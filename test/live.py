#!/usr/bin/env python3
# Records test/game.c on the real kernel, and checks the report against what that game does.
import json
import os
import signal
import subprocess
from pathlib import Path

from recorders import PROGRAM, record_command, wait_until, written

KIB, MIB = 1 << 10, 1 << 20
WORLD, FRAME = "[anon 100000000]", "[anon 200000000]"
LONGEST_MS = 400

subprocess.run(["cc", "-O1", "-o", "game", Path(__file__).with_name("game.c")], check=True)
game = subprocess.Popen("./game", stdin=subprocess.PIPE, stdout=subprocess.PIPE, bufsize=0)
assert game.stdout.readline() == b"menu\n"


def record(out, env=None):
    lengths = ["-w", "200ms", "-w", f"{LONGEST_MS}ms"]
    command = record_command(game.pid, out, "--scene", "menu", *lengths)
    return subprocess.Popen(command, stdin=subprocess.PIPE, bufsize=0, env=env)


def events(path):
    return [json.loads(line)["what"] for line in written(path).split("\n")[1:-1]]


def wait_for(path, count, is_wanted, since=0):
    wait_until(recorder, lambda: sum(map(is_wanted, events(path)[since:])) >= count)


def wait_for_windows(path, count):
    wait_for(path, count, lambda e: e.get("window_ms") == LONGEST_MS, len(events(path)))


def mark(scene):
    since = len(events("run"))
    recorder.stdin.write(f"{scene}\n".encode())
    wait_for("run", 1, lambda e: e.get("scene") == scene, since)


def play(scene):
    game.stdin.write(f"{scene}\n".encode())
    assert game.stdout.readline() == f"{scene}\n".encode()


def report(path, exit_code):
    done = subprocess.run([PROGRAM, "report", path, "-b", "40M", "--json"], stdout=subprocess.PIPE)
    assert done.returncode == exit_code, done.returncode
    return json.loads(done.stdout)


def curve(scene, name):
    [region] = [r for r in scene["regions"] if r["name"].endswith(name)]
    return region["curve"]


def cold(regions):
    return {os.path.basename(r["name"]): r["loaded"] for r in regions if r["loaded"] >= 256 * KIB}


recorder = record("run")
wait_for_windows("run", 8)
assert record("second").wait() == 2 and not Path("second").exists()

# Another user has another home, and so does the same one under sudo.
other = record("other", env={**os.environ, "HOME": os.path.abspath("elsewhere")})
other.stdin.close()
assert other.wait() == 2 and not Path("other").exists()

mark("loading")
play("forest")
mark("forest")
wait_for_windows("run", 4)
recorder.send_signal(signal.SIGINT)
assert recorder.wait() == 0

# Without a flush of the TLB, the frame reads as partly or wholly untouched in most windows.
in_menu = events("run")[: events("run").index({"type": "mark", "scene": "loading"})]
frames = [e["memory"]["regions"][FRAME]["touched"] for e in in_menu if e["type"] == "reading"]
assert set(frames) == {256 * KIB}, frames

found = report("run", exit_code=1)
scenes = {scene["name"]: scene for scene in found["scenes"]}
menu, forest = scenes["menu"], scenes["forest"]
assert found["is_complete"] and list(scenes) == ["menu", "loading", "forest"]
assert (menu["verdict"], forest["verdict"]) == ("within_budget", "over_budget")
assert scenes["loading"]["is_undersampled"] and not forest["is_undersampled"]
assert curve(menu, "level.pak") == [2 * MIB] * 2 and curve(forest, "level.pak") == [16 * MIB] * 2
assert curve(menu, WORLD) == [0, 0] and curve(forest, WORLD) == [48 * MIB] * 2
assert 64 * MIB < forest["touched"] < 68 * MIB, forest["touched"]  # The rest is the C library.
assert cold(menu["cold"]) == {WORLD: 64 * MIB, "movies.pak": 32 * MIB}
assert cold(forest["cold"]) == {"movies.pak": 32 * MIB}
assert cold(found["cold_files"]) == {"movies.pak": 32 * MIB}

# The game's exit ends a recording, even while it's a zombie.
play("menu")
recorder = record("last")
wait_for_windows("last", 3)
game.stdin.close()
assert recorder.wait() == 0 and game.wait() == 0
found = report("last", exit_code=0)
assert found["is_complete"]
assert cold(found["cold_files"]) == {"movies.pak": 32 * MIB}
