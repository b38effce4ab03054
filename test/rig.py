"""A fake office and a launcher, for scripts that run the built program. This isn't a test."""
import concurrent.futures
import contextlib
import http.server
import json
import os
import pathlib
import shutil
import socket
import ssl
import subprocess
import sys
import tempfile
import threading
import time


def need(tool, purpose):
    if not shutil.which(tool):
        skip(f"{tool} is needed to {purpose}")


def skip(reason):
    pathlib.Path(os.environ["SKIP_FILE"]).write_text(reason)
    sys.exit()


def wait_until(is_done, seconds=60):
    deadline = time.monotonic() + seconds
    while not is_done():
        assert time.monotonic() < deadline, f"it didn't happen within {seconds} s"
        time.sleep(0.02)


def run_together(*cases):
    with concurrent.futures.ThreadPoolExecutor(len(cases)) as pool:
        for outcome in [pool.submit(case) for case in cases]:
            outcome.result()


def listen():
    listener = socket.create_server(("127.0.0.1", 0))
    listener.settimeout(60)
    return listener


def name_of(listener):
    return f"127.0.0.1:{listener.getsockname()[1]}"


def hang_up_once_read(connection):
    connection.shutdown(socket.SHUT_WR)
    connection.recv(1)  # The forwarder closes its end once it has read every line.


def make_certificate(name, rsa_bits=None, issuer=None, extensions=()):
    """Writes NAME.pem, and NAME.key, which is P-256 unless it's RSA."""
    key = f"rsa:{rsa_bits}" if rsa_bits else "ec -pkeyopt ec_paramgen_curve:P-256"
    command = f"openssl req -x509 -newkey {key} -nodes -days 2 -subj /CN={name}".split()
    command += ["-keyout", f"{name}.key", "-out", f"{name}.pem"]
    command += ["-CA", f"{issuer}.pem", "-CAkey", f"{issuer}.key"] if issuer else []
    command += [word for extension in extensions for word in ["-addext", extension]]
    subprocess.run(command, check=True, capture_output=True)


def make_office_tls(issuer, rsa_bits=None, sends_issuer=False):
    """Returns the ssl context for an office whose certificate is from this issuer."""
    extensions = ["subjectAltName=IP:127.0.0.1", "basicConstraints=CA:FALSE"]
    make_certificate("office", rsa_bits, issuer, extensions)
    if sends_issuer:
        with open("office.pem", "a") as chain:
            chain.write(pathlib.Path(f"{issuer}.pem").read_text())

    context = ssl.SSLContext(ssl.PROTOCOL_TLS_SERVER)
    context.load_cert_chain("office.pem", "office.key")
    return context


def trust(authority):
    """Applies to each forwarder that's started from now on."""
    os.environ["SSL_CERT_FILE"] = os.path.abspath(f"{authority}.pem")


class Handler(http.server.BaseHTTPRequestHandler):
    def setup(self):
        if self.server.bytes_per_second:
            self.rbufsize = 0  # A buffer would take bytes sooner than the link carries them.
        super().setup()

    def handle(self):
        with contextlib.suppress(OSError):  # A kill or a bad certificate may cut a call short.
            super().handle()

    def read_body(self):
        size, speed, body = int(self.headers["content-length"]), self.server.bytes_per_second, b""
        while len(body) < size:
            piece = self.rfile.read(500 if speed else size - len(body))
            if not piece:
                raise ConnectionResetError
            body += piece
            if speed:
                time.sleep(len(piece) / speed)
        return body

    def do_POST(self):
        office, body = self.server, self.read_body()
        batch = json.loads(body)
        is_stored = office.receive(self.path, self.headers["authorization"], body, batch)

        # A 503 has the receipt too, which mustn't confirm anything.
        receipt = json.dumps({"stored": batch["batch"]}).encode()
        self.send_response(200 if is_stored else 503)
        if office.gives_length:
            self.send_header("content-length", len(receipt))
        self.end_headers()
        self.wfile.write(receipt[: office.receipt_bytes])

    def log_message(self, *_):
        pass


class Office(http.server.ThreadingHTTPServer):
    """Stores each batch once, and complains of a changed body, a wrong path or a wrong token.

    Unless it `gives_length`, a receipt ends when the connection does. Given an ssl context, it
    takes https, and closes without TLS's closing message. If it isn't listening, every call is
    refused.
    """

    def __init__(
        self,
        *,
        is_up=True,
        is_listening=True,
        gives_length=False,
        bytes_per_second=None,
        path="",
        token=None,
        tls=None,
    ):
        super().__init__(("127.0.0.1", 0), Handler, bind_and_activate=False)
        self.is_up, self.gives_length, self.bytes_per_second = is_up, gives_length, bytes_per_second
        self.path, self.token = path, token
        self.delay = 0  # How many seconds a new batch's receipt takes.
        self.receipt_bytes = None  # If this is set, each receipt is cut short.
        self.posts = []  # The hash of each body that was posted.
        self.hashes, self.stored, self.batches, self.complaints = {}, set(), [], []
        self.lock = threading.Lock()

        if bytes_per_second:
            # Otherwise the system would take the whole batch at once, as no slow link does.
            self.socket.setsockopt(socket.SOL_SOCKET, socket.SO_RCVBUF, 2048)
        self.server_bind()
        self.address = f"{'https' if tls else 'http'}://127.0.0.1:{self.server_port}{path}"
        if is_listening:
            self.server_activate()
            if tls:
                self.socket = tls.wrap_socket(self.socket, True, do_handshake_on_connect=False)
            threading.Thread(target=self.serve_forever, daemon=True).start()

    def receive(self, path, authorization, body, batch):
        """Returns whether the batch has been stored, now or before."""
        key = (batch["stream"], batch["batch"])
        with self.lock:
            if self.hashes.setdefault(key, hash(body)) != hash(body):
                self.complaints.append(f"batch {key} changed")
            if path != f"{self.path}/batches":
                self.complaints.append(f"batch {key} was posted to {path}")
            if authorization != (self.token and f"Bearer {self.token}"):
                self.complaints.append(f"batch {key} had the wrong token")

            is_up = self.is_up  # A script may change it as soon as it sees this post.
            self.posts.append(hash(body))
            if is_up and key not in self.stored:
                self.store(batch)
                self.stored.add(key)
                time.sleep(self.delay)
            return key in self.stored

    def store(self, batch):
        """A script with more samples than it can keep overrides this."""
        self.batches.append(batch)

    def entries(self, field):
        return [entry for batch in list(self.batches) for entry in batch[field]]

    def values(self, channel):
        return [each["value"] for each in self.entries("samples") if each["channel"] == channel]

    def count(self, kind):
        return sum(each["count"] for each in self.entries("incidents") if each["kind"] == kind)


class Rig:
    """A buffer folder, a feed and a forwarder, which calls the office directly or `via` a link."""

    def __init__(
        self,
        office,
        allowance="10M",
        *,
        critical=("alarm",),
        routine=("depth",),
        options=(),
        via=None,
    ):
        folder = pathlib.Path(tempfile.mkdtemp(dir=".")).resolve()
        self.office, self.feed = office, listen()
        self.buffer, self.log = folder / "buffer", folder / "log"
        self.command = [os.environ["PROGRAM"], "--office", via or office.address]
        self.command += ["--buffer", self.buffer, "--allowance", allowance, *options]
        self.command += [f"--critical={channel}" for channel in critical]
        self.command += [f"--routine={channel}" for channel in routine]

    @contextlib.contextmanager
    def running(self, feeds=None):
        """Runs the forwarder, and at the end kills it and fails if the office has complained.

        It reads the rig's own feed, unless `feeds` names others.
        """
        command = self.command + [f"--feed={name}" for name in feeds or [name_of(self.feed)]]
        token = {"OFFICE_TOKEN": self.office.token} if self.office.token else {}
        with self.log.open("a") as log:
            self.forwarder = subprocess.Popen(command, env={**os.environ, **token}, stderr=log)
        try:
            with contextlib.nullcontext() if feeds else self.feed.accept()[0] as self.connection:
                yield self
                self.forwarder.kill()  # Otherwise it would see its feed close.
            assert not self.office.complaints, self.office.complaints
        except Exception:
            print(self.log.read_text()[-2000:], file=sys.stderr)
            raise
        finally:
            self.forwarder.kill()
            self.forwarder.wait()

    def send(self, channel, values):
        with self.connection.makefile("w") as out:
            out.writelines(f"2027-03-01T09:00:00Z {channel} {value}\n" for value in values)

    def disk_used(self):
        total = self.buffer.stat().st_blocks * 512
        for name in os.listdir(self.buffer):
            with contextlib.suppress(FileNotFoundError):
                total += os.stat(f"{self.buffer}/{name}").st_blocks * 512
        return total

    def wait_until(self, is_done, seconds=60):
        """Also fails if the forwarder ends first."""
        wait_until(lambda: is_done() or self.forwarder.poll() is not None, seconds)
        assert self.forwarder.poll() is None, "the forwarder has ended"

    def stop(self, seconds=5):
        self.forwarder.terminate()
        assert self.forwarder.wait(seconds) == 0
