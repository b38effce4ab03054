#!/usr/bin/env python3
"""Overfills the built program's buffer with no office to send to, and measures its real disk use.

For a larger run, pass the allowance in megabytes and how many times over to fill it.
"""
import os
import signal
import sys
import time

from rig import Office, Rig, hang_up_once_read

MEGABYTES, FILLS = map(int, sys.argv[1:] or [32, 2])
ALLOWANCE = MEGABYTES << 20
MEGABYTE_OF_LINES = f"2027-03-01T09:00:00Z alarm {'v' * 996}\n".encode() * 1024


def disk_used_while_paused(rig):
    rig.forwarder.send_signal(signal.SIGSTOP)
    os.waitpid(rig.forwarder.pid, os.WUNTRACED)
    used = rig.disk_used()
    rig.forwarder.send_signal(signal.SIGCONT)
    return used


def main():
    started, peak = time.monotonic(), 0
    with Rig(Office(is_listening=False), f"{MEGABYTES}M", routine=[]).running() as rig:
        rig.connection.settimeout(120)
        for _ in range(FILLS * 8):
            for _ in range(MEGABYTES // 8):
                rig.connection.sendall(MEGABYTE_OF_LINES)
            peak = max(peak, disk_used_while_paused(rig))
        hang_up_once_read(rig.connection)
        rig.stop(40)

    peak = max(peak, rig.disk_used())
    print(f"{time.monotonic() - started:.1f} s, with at most {peak} of {ALLOWANCE} bytes on disk")
    assert ALLOWANCE * 0.99 <= peak <= ALLOWANCE


main()
