#!/usr/bin/env python3
"""Runs the built program over a link that's never silent, but needs over --timeout for a batch."""
import time

from rig import Office, Rig

COUNT = 600  # These fit in one batch, of about 40 KB.

office = Office(bytes_per_second=10_000)
deadline = time.monotonic() + 40
with Rig(office, "1M", routine=[], options=["--timeout", "2s"]).running() as rig:
    # The second burst arrives only once the forwarder has had a receipt for the first.
    for burst in [range(COUNT), [COUNT]]:
        rig.send("alarm", burst)
        time_left = deadline - time.monotonic()
        rig.wait_until(lambda: str(burst[-1]) in office.values("alarm"), time_left)

received = [sample["value"] for sample in office.entries("samples")]
assert received == [str(n) for n in range(COUNT + 1)]
