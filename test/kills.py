#!/usr/bin/env python3
"""Kills the built program, $PROGRAM, at random moments while it commits, backs up, restores, undoes and prunes."""
import os
import random
import subprocess
import time
from pathlib import Path

PROGRAM = os.environ["PROGRAM"]
HEARINGS = 70  # Every third transaction then writes a checkpoint.
rng = random.Random(1)


def docket(*arguments, script=""):
    done = subprocess.run([PROGRAM, "court", *arguments], input=script, capture_output=True, text=True)
    assert done.returncode == 0 and done.stderr == "", (arguments, done)
    return done.stdout


def start(*arguments):
    return subprocess.Popen([PROGRAM, "court", *arguments], stdout=subprocess.PIPE, text=True)


def kill_soon(processes):
    """Returns the lines that each had printed."""
    for process in rng.sample(processes, len(processes)):
        time.sleep(rng.uniform(0, 0.012))
        process.kill()
    printed = [process.communicate()[0].splitlines() for process in processes]
    assert all(process.returncode in (0, -9) for process in processes)
    return printed


def shared_room(*options):
    """Each transaction moves every hearing to a new room, so half of one would show as two rooms."""
    rooms = [line.split("\t")[1] for line in docket("list", *options).splitlines()]
    assert len(rooms) == HEARINGS and len(set(rooms)) == 1, rooms
    return rooms[0]


def latest_commit():
    return docket("status").split()[2]


def write_moves(rooms):
    with open("moves", "w") as script:
        for room in rooms:
            script.writelines(f"move h{n} 2027-03-01T09:30 {room}\n" for n in range(HEARINGS))
            script.write("commit\n")


docket("init", "--segment-bytes", "10000")
docket("apply", script="".join(f"add h{n} 2027-03-01T09:30 first Doe\n" for n in range(HEARINGS)) + "commit")
docket("mark", "first")
room = "first"

for turn in range(100):
    rooms = [f"{turn}.{n}" for n in range(50)]
    write_moves(rooms)
    thinning = ["--keep-backups", "1"] if turn % 2 else []
    running = [start("apply", "moves"), start("backup"), start("prune", "--keep-commits", "60", *thinning)]
    acknowledged = [line.split()[1] for line in kill_soon(running)[0]]

    # The calendar is at the last acknowledged commit, or the one that was under way.
    before, room = room, shared_room()
    assert room in ([before] + rooms)[len(acknowledged):][:2], (room, acknowledged)
    target, restored_room = "first", "first"
    if acknowledged:
        at = rng.randrange(len(acknowledged))
        target, restored_room = acknowledged[at], rooms[at]

    left = latest_commit()
    [printed] = kill_soon([start("restore", target)])
    if latest_commit() == left:
        assert not printed and shared_room() == room
    else:
        assert shared_room() == restored_room and shared_room("--at", left) == room
        room = restored_room

for turn in range(30):
    write_moves([f"bad{turn}"])
    bad = docket("apply", "moves").split()[1]
    [printed] = kill_soon([start("undo", bad)])
    if latest_commit() == bad:
        assert not printed and shared_room() == f"bad{turn}"
        docket("undo", bad)
    assert shared_room() == room and shared_room("--at", bad) == f"bad{turn}"

assert shared_room("--at", "first") == "first"

# A kill between the saves of the two manifests leaves the spare behind.
if Path("court/manifest").read_bytes() != Path("court/manifest.spare").read_bytes():
    done = subprocess.run([PROGRAM, "court", "verify"], capture_output=True, text=True)
    report = "manifest.spare is out of date. The next commit or backup rewrites it\n"
    assert (done.returncode, done.stdout) == (1, report), done
    docket("apply", script="commit")

assert docket("verify") == "no problems found\n"
