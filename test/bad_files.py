#!/usr/bin/env python3
"""Runs the built program with a segment whose system calls fail, as those of a corrupt inode do."""
import contextlib
import subprocess
import time

from rig import Office, Rig, need, run_together, skip, wait_until

COUNT = 5000
THIRD = "routine-000000000002"
EVERY_CALL = "%file"
REMOVAL = "unlink,unlinkat"


def strace(rig, name, calls):
    command = ["strace", "-f", "-o", "/dev/null", "-P", name, "-P", rig.buffer / name]
    return command + ["-e", f"trace={calls}", "-e", f"inject={calls}:error=EUCLEAN"]


@contextlib.contextmanager
def spoiling(rig, name, calls):
    command = strace(rig, name, calls) + ["-p", str(rig.forwarder.pid)]
    with subprocess.Popen(command, stderr=subprocess.PIPE, text=True) as tracer:
        try:
            while "attached" not in tracer.stderr.readline():
                assert tracer.poll() is None
            yield
        finally:
            tracer.terminate()


def has_buffered(rig, value):
    return any(value.encode() in path.read_bytes() for path in rig.buffer.glob("routine-*"))


def depths(start, end):
    return [f"<{n}>" for n in range(start, end)]


def outlast(calls, is_newest=False, is_mended=False):
    office = Office(is_up=False)
    rig = Rig(office)
    sent = depths(0, COUNT)
    with rig.running():
        rig.send("depth", sent)
        wait_until(lambda: office.posts)  # Batch 1's file is gone by then.
        wait_until(lambda: has_buffered(rig, sent[-1]))
        name = max(rig.buffer.glob("routine-*")).name if is_newest else THIRD
        lost = (rig.buffer / name).read_bytes() if calls == EVERY_CALL else b""
        with spoiling(rig, name, calls):
            if is_newest:
                sent += depths(COUNT, COUNT + 100)
                rig.send("depth", sent[COUNT:])
                time.sleep(2)

            office.is_up = True
            kept = sorted(value for value in sent if value.encode() not in lost)
            wait_until(lambda: sorted(office.values("depth")) == kept, 30)
            rig.send("alarm", ["1"])
            wait_until(lambda: office.values("alarm") == ["1"], 5)
            rig.stop()

    if not is_mended:
        rig.command = strace(rig, name, calls) + ["-D"] + rig.command
    with rig.running():
        rig.send("alarm", ["2"])
        wait_until(lambda: office.values("alarm") == ["1", "2"], 5)
        time.sleep(3)
        rig.stop()

    assert sorted(office.values("depth")) == kept and not office.entries("gaps")
    assert office.count("damaged_file") == (calls == EVERY_CALL)
    assert (rig.buffer / name).exists() != is_mended


need("strace", "make system calls fail")
with subprocess.Popen(["sleep", "1"]) as other:
    if subprocess.run(["strace", "-p", str(other.pid)], capture_output=True).returncode != 0:
        skip("strace isn't allowed to attach to a process")

run_together(
    lambda: outlast(EVERY_CALL),
    lambda: outlast(EVERY_CALL, is_newest=True),
    lambda: outlast(REMOVAL),
    lambda: outlast(REMOVAL, is_mended=True),
)
