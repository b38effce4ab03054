#!/usr/bin/env python3
"""Runs the built program and its TLS helper against an https office that wants a token."""
from rig import Office, Rig, make_certificate, make_office_tls, need, trust

TOKEN = "made-up-token"
SAMPLE = {"time": "2027-03-01T09:00:00.000Z", "channel": "alarm", "value": "H2S high"}

need("openssl", "make certificates")
make_certificate("authority")
make_certificate("stranger")
office = Office(gives_length=True, token=TOKEN, tls=make_office_tls("authority"))
rig = Rig(office, "1M", routine=[])

trust("stranger")
with rig.running():
    rig.connection.sendall(f"{' '.join(SAMPLE.values())}\n".encode())
    rig.wait_until(lambda: "certificate" in rig.log.read_text())
    rig.stop(40)
assert not office.posts

trust("authority")
with rig.running():
    rig.wait_until(lambda: office.entries("samples"))
    rig.stop(40)

assert office.entries("samples") == [SAMPLE] and len(office.posts) == len(office.stored)
assert TOKEN not in rig.log.read_text()
