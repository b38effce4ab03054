#!/usr/bin/env python3
"""Has many feeds send the built program junk at once during an outage, while another is dead.

A second run, which is given none of them, has to tell the office about each. For a larger run, pass
the number of feeds and the lines that each sends.
"""
import collections
import concurrent.futures
import http.server
import json
import os
import socket
import subprocess
import sys
import threading
import time

FEEDS, LINES = map(int, sys.argv[1:] or [200, 1000])
LONGEST_NAME = "h" * 100_000 + ":7001"  # No host can have this name, so it's never reached.


class Office(http.server.BaseHTTPRequestHandler):
    is_up = False
    reports = {}
    has_heard_of_restart = threading.Event()

    def do_POST(self):
        batch = json.loads(self.rfile.read(int(self.headers["content-length"])))
        if self.is_up:
            self.reports[batch["stream"], batch["batch"]] = batch["incidents"]

        reply = json.dumps({"stored": batch["batch"]}).encode()
        self.send_response(200 if self.is_up else 503)
        self.send_header("content-length", len(reply))
        self.end_headers()
        self.wfile.write(reply)
        if self.is_up and any(each["kind"] == "restarted" for each in batch["incidents"]):
            self.has_heard_of_restart.set()

    def log_message(self, *_):
        pass


def name_of(listener):
    return f"127.0.0.1:{listener.getsockname()[1]}"


def send_junk_and_hang_up(listener, count):
    """Returns the forwarder's next connection, which it makes once it has noted the loss."""
    listener.settimeout(120)
    with listener.accept()[0] as connection:
        connection.sendall(b"junk\n" * count)
    return listener.accept()[0]


def run_during(work, office, feeds):
    command = [os.environ["PROGRAM"], "--office", f"http://127.0.0.1:{office.server_port}"]
    command += ["--buffer", "buffer", "--allowance", "4M"] + [f"--feed={name}" for name in feeds]
    with open("log", "a") as log:
        forwarder = subprocess.Popen(command, stderr=log)
    try:
        result = work()
        forwarder.terminate()
        assert forwarder.wait(40) == 0
    finally:
        forwarder.kill()
    return result


def main():
    office = http.server.HTTPServer(("127.0.0.1", 0), Office)
    threading.Thread(target=office.serve_forever, daemon=True).start()
    quiet, *noisy = [socket.create_server(("127.0.0.1", 0)) for _ in range(FEEDS + 1)]
    names, counts = [name_of(listener) for listener in noisy], range(LINES, LINES + FEEDS)

    def make_trouble():
        with concurrent.futures.ThreadPoolExecutor(FEEDS) as pool:
            connections = list(pool.map(send_junk_and_hang_up, noisy, counts))
        deadline = time.monotonic() + 60
        while f"feed {LONGEST_NAME} is down" not in open("log").read():
            assert time.monotonic() < deadline
            time.sleep(0.05)
        return connections

    started = time.monotonic()
    run_during(make_trouble, office, names + [LONGEST_NAME])
    Office.is_up = True
    assert run_during(lambda: Office.has_heard_of_restart.wait(60), office, [name_of(quiet)])
    print(f"{time.monotonic() - started:.1f} s for {sum(counts)} lines from {FEEDS} feeds")

    reported = collections.Counter()
    for incidents in Office.reports.values():
        for each in incidents:
            reported[each["kind"], each.get("feed")] += each["count"]

    assert reported.pop(("restarted", None)) == 1
    assert reported.pop(("feed_lost", LONGEST_NAME)) > 0
    for name, count in zip(names, counts):
        assert reported.pop(("unreadable_line", name)) == count
        assert reported.pop(("feed_lost", name)) == 1
    assert not reported, reported


main()
