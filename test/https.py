#!/usr/bin/env python3
"""Runs the built program and its TLS helper against an https office that wants a token."""
import http.server
import json
import os
import pathlib
import shutil
import socket
import ssl
import subprocess
import sys
import threading
import time

TOKEN = "made-up-token"
SAMPLE = {"time": "2027-03-01T09:00:00.000Z", "channel": "alarm", "value": "H2S high"}


class Office(http.server.BaseHTTPRequestHandler):
    calls = []

    def do_POST(self):
        batch = json.loads(self.rfile.read(int(self.headers["content-length"])))
        self.calls.append((self.headers["authorization"], batch))
        reply = json.dumps({"stored": batch["batch"]}).encode()
        self.send_response(200)
        self.send_header("content-length", len(reply))
        self.end_headers()
        self.wfile.write(reply)

    def log_message(self, *_):
        pass


def make_certificate(name, *options):
    command = "openssl req -x509 -newkey ec -pkeyopt ec_paramgen_curve:P-256 -nodes -days 2".split()
    command += ["-subj", f"/CN={name}", "-keyout", f"{name}.key", "-out", f"{name}.pem", *options]
    subprocess.run(command, check=True, capture_output=True)


def start_office():
    make_certificate("authority")
    make_certificate(
        "office",
        *["-CA", "authority.pem", "-CAkey", "authority.key"],
        *["-addext", "subjectAltName=IP:127.0.0.1", "-addext", "basicConstraints=CA:FALSE"],
    )
    context = ssl.SSLContext(ssl.PROTOCOL_TLS_SERVER)
    context.load_cert_chain("office.pem", "office.key")
    office = http.server.HTTPServer(("127.0.0.1", 0), Office)
    office.socket = context.wrap_socket(office.socket, server_side=True)
    threading.Thread(target=office.serve_forever, daemon=True).start()
    return office.server_port


def run_until(office_port, trusted, lines, is_done):
    with socket.create_server(("127.0.0.1", 0)) as feed, open("log", "w") as log:
        command = [os.environ["PROGRAM"], "--office", f"https://127.0.0.1:{office_port}"]
        command += ["--buffer", "buffer", "--allowance", "1M", "--critical", "alarm"]
        command += ["--feed", f"127.0.0.1:{feed.getsockname()[1]}"]
        settings = {"OFFICE_TOKEN": TOKEN, "SSL_CERT_FILE": os.path.abspath(trusted)}
        forwarder = subprocess.Popen(command, env={**os.environ, **settings}, stderr=log)
        try:
            feed.settimeout(60)
            with feed.accept()[0] as connection:
                connection.sendall(lines.encode())
                deadline = time.monotonic() + 60
                while not is_done():
                    assert forwarder.poll() is None and time.monotonic() < deadline, logged()
                    time.sleep(0.05)
                forwarder.terminate()
                assert forwarder.wait(40) == 0
        finally:
            forwarder.kill()

    assert TOKEN not in logged()


def logged():
    return pathlib.Path("log").read_text()


def samples_received():
    return [sample for _, batch in Office.calls for sample in batch["samples"]]


def main():
    if not shutil.which("openssl"):
        pathlib.Path(os.environ["SKIP_FILE"]).write_text("openssl is needed to make certificates")
        sys.exit()

    port = start_office()
    make_certificate("stranger")
    line = " ".join(SAMPLE.values()) + "\n"
    run_until(port, "stranger.pem", line, lambda: "certificate" in logged())
    assert not Office.calls

    run_until(port, "authority.pem", "", samples_received)
    assert samples_received() == [SAMPLE]
    assert all(authorization == f"Bearer {TOKEN}" for authorization, _ in Office.calls)


main()
