"""A fake office and a feed, for scripts that run the built program. This isn't a test itself."""
import concurrent.futures
import contextlib
import http.server
import json
import os
import pathlib
import shutil
import socket
import subprocess
import sys
import tempfile
import threading
import time


def need(tool, purpose):
    if not shutil.which(tool):
        skip(f"{tool} is needed to {purpose}")


def skip(reason):
    pathlib.Path(os.environ["SKIP_FILE"]).write_text(reason)
    sys.exit()


def wait_until(is_done, seconds=60):
    deadline = time.monotonic() + seconds
    while not is_done():
        assert time.monotonic() < deadline, f"it didn't happen within {seconds} s"
        time.sleep(0.02)


def run_together(*cases):
    with concurrent.futures.ThreadPoolExecutor(len(cases)) as pool:
        for outcome in [pool.submit(case) for case in cases]:
            outcome.result()


class Handler(http.server.BaseHTTPRequestHandler):
    def do_POST(self):
        office = self.server
        body = self.rfile.read(int(self.headers["content-length"]))
        batch = json.loads(body)
        office.posts.append(body)
        if not office.is_up:
            return self.send_error(503)

        office.stored.setdefault((batch["stream"], batch["batch"]), batch)
        self.send_response(200)
        self.end_headers()  # With no length, the reply ends when the connection does.
        self.wfile.write(json.dumps({"stored": batch["batch"]}).encode()[: office.receipt_bytes])

    def log_message(self, *_):
        pass


class Office(http.server.ThreadingHTTPServer):
    """Given an ssl context, it takes https, and closes without TLS's closing message."""

    def __init__(self, tls=None):
        super().__init__(("127.0.0.1", 0), Handler)
        self.is_up, self.receipt_bytes, self.posts, self.stored = True, None, [], {}
        if tls:
            self.socket = tls.wrap_socket(self.socket, True, do_handshake_on_connect=False)
        threading.Thread(target=self.serve_forever, daemon=True).start()

    def entries(self, field):
        return [entry for batch in list(self.stored.values()) for entry in batch[field]]

    def values(self, channel):
        return [each["value"] for each in self.entries("samples") if each["channel"] == channel]

    def count(self, kind):
        return sum(each["count"] for each in self.entries("incidents") if each["kind"] == kind)


class Rig:
    """A buffer folder and a feed, on which `alarm` is critical and `depth` is routine."""

    def __init__(self, address, allowance="10M"):
        folder = pathlib.Path(tempfile.mkdtemp(dir=".")).resolve()
        self.buffer, self.log = folder / "buffer", folder / "log"
        self.feed = socket.create_server(("127.0.0.1", 0))
        self.feed.settimeout(60)
        self.command = [os.environ["PROGRAM"], "--office", address, "--buffer", self.buffer]
        self.command += ["--allowance", allowance, "--critical", "alarm", "--routine", "depth"]
        self.command += ["--feed", f"127.0.0.1:{self.feed.getsockname()[1]}"]

    @contextlib.contextmanager
    def running(self):
        with self.log.open("a") as log:
            self.forwarder = subprocess.Popen(self.command, stderr=log)
        try:
            with self.feed.accept()[0] as self.connection:
                yield self
        except Exception:
            print(self.log.read_text()[-2000:], file=sys.stderr)
            raise
        finally:
            self.forwarder.kill()
            self.forwarder.wait()

    def send(self, channel, values):
        with self.connection.makefile("w") as out:
            out.writelines(f"2027-03-01T09:00:00Z {channel} {value}\n" for value in values)

    def stop(self, seconds=5):
        self.forwarder.terminate()
        assert self.forwarder.wait(seconds) == 0
