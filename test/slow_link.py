#!/usr/bin/env python3
"""Runs the built program over a link that's never silent, but needs over --timeout for a batch."""
import contextlib
import http.server
import json
import os
import socket
import subprocess
import threading
import time

COUNT = 600  # These fit in one batch, of about 40 KB.
BYTES_PER_SECOND = 10_000


class Office(http.server.BaseHTTPRequestHandler):
    rbufsize = 0
    stored = {}

    def do_POST(self):
        with contextlib.suppress(ConnectionError):
            batch = json.loads(self.read_slowly(int(self.headers["content-length"])))
            self.stored[batch["batch"]] = batch
            self.send_response(200)
            self.end_headers()  # With no length, the reply ends when the connection does.
            self.wfile.write(json.dumps({"stored": batch["batch"]}).encode())

    def read_slowly(self, size):
        body = b""
        while len(body) < size:
            piece = self.rfile.read(500)
            if not piece:
                raise ConnectionResetError
            body += piece
            time.sleep(len(piece) / BYTES_PER_SECOND)
        return body

    def log_message(self, *_):
        pass


def start_office():
    office = http.server.ThreadingHTTPServer(("127.0.0.1", 0), Office)
    # Otherwise the office's system would take the whole batch at once, as no slow link does.
    office.socket.setsockopt(socket.SOL_SOCKET, socket.SO_RCVBUF, 2048)
    threading.Thread(target=office.serve_forever, daemon=True).start()
    return office.server_port


def values_received():
    batches = list(Office.stored.values())
    return [sample["value"] for batch in batches for sample in batch["samples"]]


def main():
    feed = socket.create_server(("127.0.0.1", 0))
    feed.settimeout(60)
    command = [os.environ["PROGRAM"], "--office", f"http://127.0.0.1:{start_office()}"]
    command += ["--buffer", "buffer", "--allowance", "1M", "--critical", "alarm", "--timeout", "2s"]
    command += ["--feed", f"127.0.0.1:{feed.getsockname()[1]}"]
    forwarder = subprocess.Popen(command)
    deadline = time.monotonic() + 40
    try:
        connection, _ = feed.accept()
        # The second burst is sent only once the forwarder has had a receipt for the first.
        for burst in [range(COUNT), [COUNT]]:
            connection.sendall("".join(f"2027-03-01T09:00:00Z alarm {n}\n" for n in burst).encode())
            while str(burst[-1]) not in values_received():
                assert forwarder.poll() is None and time.monotonic() < deadline, "it never caught up"
                time.sleep(0.05)
    finally:
        forwarder.kill()

    assert values_received() == [str(n) for n in range(COUNT + 1)]


main()
