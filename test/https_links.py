#!/usr/bin/env python3
"""Runs the built program against https offices that give no length for their replies."""
import os
import pathlib
import ssl
import subprocess
import time

from rig import Office, Rig, need, run_together, wait_until


def make_certificate(name, bits, issuer=None, extensions=()):
    command = f"openssl req -x509 -newkey rsa:{bits} -nodes -days 2 -subj /CN={name}".split()
    command += ["-keyout", f"{name}.key", "-out", f"{name}.pem"]
    command += ["-CA", f"{issuer}.pem", "-CAkey", f"{issuer}.key"] if issuer else []
    command += [word for extension in extensions for word in ["-addext", extension]]
    subprocess.run(command, check=True, capture_output=True)
    return pathlib.Path(f"{name}.pem").read_text()


def make_chain():
    make_certificate("root", 4096)
    issuer = make_certificate("issuer", 4096, "root")
    extensions = ["subjectAltName=IP:127.0.0.1", "basicConstraints=CA:FALSE"]
    office = make_certificate("office", 2048, "issuer", extensions)
    pathlib.Path("chain.pem").write_text(office + issuer)
    os.environ["SSL_CERT_FILE"] = os.path.abspath("root.pem")


def start_office():
    context = ssl.SSLContext(ssl.PROTOCOL_TLS_SERVER)
    context.load_cert_chain("chain.pem", "office.key")
    return Office(context)


def a_whole_receipt_confirms_its_batch():
    office = start_office()
    with Rig(f"https://127.0.0.1:{office.server_port}").running() as rig:
        for alarm in ["1", "2"]:
            rig.send("alarm", [alarm])
            wait_until(lambda: alarm in office.values("alarm"), 3)
            time.sleep(1)

    assert len(office.posts) == 2


def one_that_is_cut_short_does_not():
    office = start_office()
    office.receipt_bytes = len('{"stored": 1')
    with Rig(f"https://127.0.0.1:{office.server_port}").running() as rig:
        rig.send("alarm", ["1"])
        wait_until(lambda: office.posts)
        rig.send("alarm", ["2"])
        wait_until(lambda: len(office.posts) >= 4)

    assert len(set(office.posts)) == 1 and office.values("alarm") == ["1"]


need("openssl", "make certificates")
make_chain()
run_together(a_whole_receipt_confirms_its_batch, one_that_is_cut_short_does_not)
