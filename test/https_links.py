#!/usr/bin/env python3
"""Runs the built program against https offices, over links that are fast, slow or silent."""
import contextlib
import socket
import threading
import time

from rig import Office, Rig, need, run_together, wait_until
from rig import make_certificate, make_office_tls, trust


class Link:
    """Relays to the office, after a silence at the start of each connection."""

    def __init__(self, office, silence=0, bytes_per_second=10**9):
        self.office, self.silence, self.bytes_per_second = office, silence, bytes_per_second
        self.listener, self.connections = socket.create_server(("127.0.0.1", 0)), []
        self.address = f"https://127.0.0.1:{self.listener.getsockname()[1]}"
        threading.Thread(target=self.serve, daemon=True).start()

    def serve(self):
        while True:
            near, _ = self.listener.accept()
            far = socket.create_connection(self.office.server_address)
            self.connections.append(near)
            for ends in [(near, far), (far, near)]:
                threading.Thread(target=self.relay, args=ends, daemon=True).start()

    def relay(self, source, sink):
        time.sleep(self.silence)
        with contextlib.suppress(OSError):
            while piece := source.recv(75):
                time.sleep(len(piece) / self.bytes_per_second)
                sink.sendall(piece)
            sink.shutdown(socket.SHUT_WR)


def a_whole_receipt_confirms_its_batch():
    office = Office(tls=TLS)
    with Rig(office).running() as rig:
        for alarm in ["1", "2"]:
            rig.send("alarm", [alarm])
            wait_until(lambda: alarm in office.values("alarm"), 3)
            time.sleep(1)

    assert len(office.posts) == 2


def one_that_is_cut_short_does_not():
    office = Office(tls=TLS)
    office.receipt_bytes = len('{"stored": 1')
    with Rig(office).running() as rig:
        rig.send("alarm", ["1"])
        wait_until(lambda: office.posts)
        rig.send("alarm", ["2"])
        wait_until(lambda: len(office.posts) >= 4)

    assert len(set(office.posts)) == 1 and office.values("alarm") == ["1"]


def expect_an_alarm_at_the_first_try(link):
    with Rig(link.office, via=link.address).running() as rig:
        rig.send("alarm", ["1"])
        wait_until(lambda: link.office.values("alarm") == ["1"], 30)

    assert len(link.connections) == 1


def a_silent_office_is_timed_out_and_holds_up_no_stop():
    link = Link(Office(tls=TLS), silence=3600)
    with Rig(link.office, via=link.address).running() as rig:
        rig.send("alarm", ["1"])
        wait_until(lambda: link.connections)
        first_try = time.monotonic()
        wait_until(lambda: len(link.connections) == 2, 65)
        assert time.monotonic() - first_try >= 25
        rig.stop(2)


need("openssl", "make certificates")
make_certificate("root", 4096)
make_certificate("issuer", 4096, "root")
TLS = make_office_tls("issuer", 2048, sends_issuer=True)
trust("root")
run_together(
    a_whole_receipt_confirms_its_batch,
    one_that_is_cut_short_does_not,
    lambda: expect_an_alarm_at_the_first_try(Link(Office(tls=TLS), bytes_per_second=300)),
    lambda: expect_an_alarm_at_the_first_try(Link(Office(tls=TLS), silence=12)),
    a_silent_office_is_timed_out_and_holds_up_no_stop,
)
