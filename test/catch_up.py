#!/usr/bin/env python3
"""Runs the built program through a catch-up, with live samples going past it and a kill halfway.

For a larger run, pass the number of samples in the backlog.
"""
import http.server
import json
import os
import socket
import subprocess
import sys
import threading
import time

[BACKLOG] = map(int, sys.argv[1:] or [200_000])
LIVE_SECONDS = 10
PATIENCE = 120 + BACKLOG / 5000  # seconds


class Office(http.server.BaseHTTPRequestHandler):
    is_up = False
    delay = 0.1  # While it's slow, the backlog lasts for most of a minute.
    hashes = {}
    stored = set()
    complaints = []
    seen = bytearray(BACKLOG)
    # The value of each pressure sample, and whether its batch was labeled as backlog.
    pressures = []

    def do_POST(self):
        body = self.rfile.read(int(self.headers["content-length"]))
        batch = json.loads(body)
        key = (batch["stream"], batch["batch"])
        if self.hashes.setdefault(key, hash(body)) != hash(body):
            self.complaints.append(f"batch {key} changed")
        if self.is_up and key not in self.stored:
            self.stored.add(key)
            self.store(batch)
            time.sleep(self.delay)

        reply = json.dumps({"stored": batch["batch"]}).encode()
        self.send_response(200 if key in self.stored else 503)
        self.send_header("content-length", len(reply))
        self.end_headers()
        self.wfile.write(reply)

    def store(self, batch):
        self.complaints.extend(batch["gaps"])
        self.complaints.extend(each for each in batch["incidents"] if each["kind"] != "restarted")
        for sample in batch["samples"]:
            if sample["channel"] == "depth":
                self.seen[int(sample["value"])] += 1
            else:
                self.pressures.append((int(sample["value"]), "backlog" in batch))

    def log_message(self, *_):
        pass


def wait_until(is_done):
    deadline = time.monotonic() + PATIENCE
    while not is_done():
        assert time.monotonic() < deadline
        time.sleep(0.05)


def send_past_backlog(connection, n):
    connection.sendall(f"2027-03-01T09:00:00Z pressure {n}\n".encode())
    wait_until(lambda: len(Office.pressures) > n)
    assert 0 in Office.seen


def main():
    office = http.server.HTTPServer(("127.0.0.1", 0), Office)
    office.handle_error = lambda *_: None  # The kill may cut a call short.
    threading.Thread(target=office.serve_forever, daemon=True).start()
    feed = socket.create_server(("127.0.0.1", 0))
    feed.settimeout(60)
    command = [os.environ["PROGRAM"], "--office", f"http://127.0.0.1:{office.server_port}"]
    command += ["--buffer", "buffer", "--allowance", "2G", "--live", f"{LIVE_SECONDS}s"]
    command += ["--routine", "depth", "--routine", "pressure", "--feed-timeout", "1h"]
    command += ["--feed", f"127.0.0.1:{feed.getsockname()[1]}"]

    forwarder = subprocess.Popen(command)
    try:
        connection, _ = feed.accept()
        with connection.makefile("w") as out:
            out.writelines(f"2027-03-01T09:00:00Z depth {n}\n" for n in range(BACKLOG))
        time.sleep(LIVE_SECONDS + 2)
        Office.is_up = True
        wait_until(lambda: Office.stored)
        for n in range(3):
            send_past_backlog(connection, n)

        forwarder.kill()
        forwarder.wait()
        forwarder = subprocess.Popen(command)
        connection, _ = feed.accept()
        started = time.monotonic()
        send_past_backlog(connection, 3)
        print(f"{time.monotonic() - started:.1f} s from the start to its first live sample")
        Office.delay = 0
        wait_until(lambda: 0 not in Office.seen)
        print(f"{time.monotonic() - started:.1f} s to catch up")
        forwarder.terminate()
        assert forwarder.wait(40) == 0
    finally:
        forwarder.kill()

    assert not Office.complaints, Office.complaints
    assert set(Office.seen) == {1}
    assert Office.pressures == [(n, False) for n in range(4)], Office.pressures


main()
