#!/usr/bin/env python3
"""Overfills the built program's buffer with no office to send to, and measures its real disk use.

For a larger run, pass the allowance in megabytes and how many times over to fill it.
"""
import os
import signal
import socket
import subprocess
import sys
import time

MEGABYTES, FILLS = map(int, sys.argv[1:] or [32, 2])
ALLOWANCE = MEGABYTES << 20
MEGABYTE_OF_LINES = f"2027-03-01T09:00:00Z alarm {'v' * 996}\n".encode() * 1024


def disk_used():
    files = sum(entry.stat().st_blocks for entry in os.scandir("buffer"))
    return (files + os.stat("buffer").st_blocks) * 512


def disk_used_while_paused(forwarder):
    forwarder.send_signal(signal.SIGSTOP)
    os.waitpid(forwarder.pid, os.WUNTRACED)
    used = disk_used()
    forwarder.send_signal(signal.SIGCONT)
    return used


def main():
    feed = socket.create_server(("127.0.0.1", 0))
    feed.settimeout(60)
    office = socket.socket()
    office.bind(("127.0.0.1", 0))  # It doesn't listen, so every call is refused.
    command = [os.environ["PROGRAM"], "--office", f"http://127.0.0.1:{office.getsockname()[1]}"]
    command += ["--buffer", "buffer", "--allowance", f"{MEGABYTES}M", "--critical", "alarm"]
    command += ["--feed", f"127.0.0.1:{feed.getsockname()[1]}"]
    forwarder = subprocess.Popen(command, stderr=subprocess.DEVNULL)
    started, peak = time.monotonic(), 0
    try:
        connection, _ = feed.accept()
        connection.settimeout(120)
        for _ in range(FILLS * 8):
            for _ in range(MEGABYTES // 8):
                connection.sendall(MEGABYTE_OF_LINES)
            peak = max(peak, disk_used_while_paused(forwarder))
        connection.shutdown(socket.SHUT_WR)
        connection.recv(1)  # The forwarder closes its end once it has read every line.
        forwarder.terminate()
        assert forwarder.wait(40) == 0
    finally:
        forwarder.kill()

    peak = max(peak, disk_used())
    print(f"{time.monotonic() - started:.1f} s, with at most {peak} of {ALLOWANCE} bytes on disk")
    assert ALLOWANCE * 0.99 <= peak <= ALLOWANCE


main()
