#!/usr/bin/env python3
"""Has many feeds send the built program junk at once during an outage, while another is dead.

A second run, which is given none of them, has to tell the office about each. For a larger run, pass
the number of feeds and the lines that each sends.
"""
import collections
import concurrent.futures
import sys
import time

from rig import Office, Rig, listen, name_of

FEEDS, LINES = map(int, sys.argv[1:] or [200, 1000])
LONGEST_NAME = "h" * 100_000 + ":7001"  # No host can have this name, so it's never reached.


def send_junk_and_hang_up(listener, count):
    """Returns the forwarder's next connection, which it makes once it has noted the loss."""
    listener.settimeout(120)
    with listener.accept()[0] as connection:
        connection.sendall(b"junk\n" * count)
    return listener.accept()[0]


def main():
    office = Office(is_up=False, gives_length=True)
    rig = Rig(office, "4M", critical=[], routine=[])
    noisy = [listen() for _ in range(FEEDS)]
    names, counts = [name_of(listener) for listener in noisy], range(LINES, LINES + FEEDS)

    started = time.monotonic()
    with rig.running(names + [LONGEST_NAME]):
        with concurrent.futures.ThreadPoolExecutor(FEEDS) as pool:
            connections = list(pool.map(send_junk_and_hang_up, noisy, counts))
        rig.wait_until(lambda: f"feed {LONGEST_NAME} is down" in rig.log.read_text())
        rig.stop(40)
    for connection in connections:  # Any sooner, and each feed would be lost a second time.
        connection.close()

    office.is_up = True
    with rig.running():
        rig.wait_until(lambda: office.count("restarted"))
        rig.stop(40)
    print(f"{time.monotonic() - started:.1f} s for {sum(counts)} lines from {FEEDS} feeds")

    reported = collections.Counter()
    for each in office.entries("incidents"):
        reported[each["kind"], each.get("feed")] += each["count"]

    assert reported.pop(("restarted", None)) == 1
    assert reported.pop(("feed_lost", LONGEST_NAME)) > 0
    for name, count in zip(names, counts):
        assert reported.pop(("unreadable_line", name)) == count
        assert reported.pop(("feed_lost", name)) == 1
    assert not reported, reported


main()
