#!/usr/bin/env python3
"""Runs the built program through an outage that overflows its buffer, a restart and a catch-up.

Three feeds write at once, as fast as they're read. For a larger run, pass the number of samples for
each routine feed and the allowance in megabytes.
"""
import contextlib
import datetime
import http.server
import json
import os
import socket
import subprocess
import sys
import threading
import time

ROUTINE, MEGABYTES = map(int, sys.argv[1:] or [100_000, 2])
COUNTS = {"depth": ROUTINE, "pressure": ROUTINE, "alarm": ROUTINE // 10}
START = datetime.datetime(2027, 3, 1)
PATIENCE = 120 + ROUTINE / 5000  # seconds


def stamp(n):
    return (START + datetime.timedelta(seconds=n)).isoformat() + ".000Z"


class Feed(threading.Thread):
    def __init__(self, channel):
        super().__init__(daemon=True)
        self.channel = channel
        self.listener = socket.create_server(("127.0.0.1", 0))
        self.start()

    def run(self):
        connection, _ = self.listener.accept()
        with connection.makefile("w") as out:
            out.writelines(f"{stamp(n)} {self.channel} {n}\n" for n in range(COUNTS[self.channel]))
        connection.shutdown(socket.SHUT_WR)
        connection.recv(1)  # The forwarder closes its end once it has read every line.


class Office(http.server.BaseHTTPRequestHandler):
    is_up = False
    hashes = {}
    stored = set()
    gaps = []
    complaints = []
    # How often each sample has been accounted for, as itself or in a gap.
    seen = {channel: bytearray(count) for channel, count in COUNTS.items()}

    def do_POST(self):
        body = self.rfile.read(int(self.headers["content-length"]))
        batch = json.loads(body)
        number = batch["batch"]
        key = (batch["stream"], number)
        if self.hashes.setdefault(key, hash(body)) != hash(body):
            self.complaints.append(f"batch {number} changed")
        if (self.path, self.headers["authorization"]) != ("/rigs/12/batches", "Bearer made-up"):
            self.complaints.append("a call had the wrong path or token")
        if self.is_up and key not in self.stored:
            self.store(batch)

        reply = json.dumps({"stored": number}).encode()
        self.send_response(200 if key in self.stored else 503)
        self.send_header("content-length", len(reply))
        self.end_headers()
        self.wfile.write(reply)

    def store(self, batch):
        self.stored.add((batch["stream"], batch["batch"]))
        for sample in batch["samples"]:
            self.seen[sample["channel"]][int(sample["value"])] += 1
        for gap in batch["gaps"]:
            self.gaps.append(gap)
            first = int((datetime.datetime.fromisoformat(gap["from"][:-1]) - START).total_seconds())
            if gap["to"] != stamp(first + gap["count"] - 1):
                self.complaints.append(f"{gap} isn't one unbroken stretch")
            withdrawn = (gap.get("withdrawn_stream", batch["stream"]), gap.get("withdrawn_batch"))
            if withdrawn not in self.stored:
                for n in range(first, first + gap["count"]):
                    self.seen[gap["channel"]][n] += 1

    def log_message(self, *_):
        pass


def disk_used():
    total = os.stat("buffer").st_blocks * 512
    for name in os.listdir("buffer"):
        with contextlib.suppress(FileNotFoundError):
            total += os.stat(f"buffer/{name}").st_blocks * 512
    return total


def run_until(command, is_done):
    forwarder = subprocess.Popen(command, env={**os.environ, "OFFICE_TOKEN": "made-up"})
    started, peak = time.monotonic(), 0
    try:
        while not is_done():
            assert forwarder.poll() is None and time.monotonic() - started < PATIENCE
            peak = max(peak, disk_used())
            time.sleep(0.05)
        forwarder.terminate()
        assert forwarder.wait(40) == 0
    finally:
        forwarder.kill()

    peak = max(peak, disk_used())
    print(f"{time.monotonic() - started:.1f} s, with at most {peak} bytes on disk")
    assert peak <= MEGABYTES << 20


def main():
    office = http.server.HTTPServer(("127.0.0.1", 0), Office)
    threading.Thread(target=office.serve_forever, daemon=True).start()
    feeds = [Feed(channel) for channel in COUNTS]
    os.mkdir("buffer")
    command = [os.environ["PROGRAM"], "--office", f"http://127.0.0.1:{office.server_port}/rigs/12"]
    command += ["--buffer", "buffer", "--allowance", f"{MEGABYTES}M"]
    command += ["--critical", "alarm", "--routine", "depth", "--routine", "pressure"]
    for feed in feeds:
        command += ["--feed", f"127.0.0.1:{feed.listener.getsockname()[1]}"]

    run_until(command, lambda: not any(feed.is_alive() for feed in feeds))
    Office.is_up = True
    run_until(command, lambda: not any(0 in seen for seen in Office.seen.values()))

    assert not Office.complaints, Office.complaints
    assert all(set(seen) == {1} for seen in Office.seen.values())
    assert Office.gaps and all(gap["channel"] != "alarm" for gap in Office.gaps), Office.gaps


main()
