"""Plays two feeds, at ports 7001 and 7002, and an office at port 7000 that prints each batch."""
import contextlib
import datetime
import http.server
import itertools
import json
import socket
import threading
import time


def feed(port, seconds_apart, reading):
    listener = socket.create_server(("127.0.0.1", port))
    counter = itertools.count()
    while True:
        with listener.accept()[0] as connection, contextlib.suppress(OSError):
            for n in counter:
                now = datetime.datetime.now(datetime.timezone.utc).isoformat()
                connection.sendall(f"{now} {reading(n)}\n".encode())
                time.sleep(seconds_apart)


class Office(http.server.BaseHTTPRequestHandler):
    def do_POST(self):
        body = self.rfile.read(int(self.headers["content-length"]))
        print(body.decode(), flush=True)
        receipt = json.dumps({"stored": json.loads(body)["batch"]}).encode()
        self.send_response_only(200)
        self.send_header("content-length", len(receipt))
        self.end_headers()
        self.wfile.write(receipt)


for args in [(7001, 0.5, lambda n: f"depth {1500 + n / 10}"), (7002, 5, lambda _: "alarm H2S high")]:
    threading.Thread(target=feed, args=args, daemon=True).start()
with contextlib.suppress(KeyboardInterrupt):
    http.server.HTTPServer(("127.0.0.1", 7000), Office).serve_forever()
