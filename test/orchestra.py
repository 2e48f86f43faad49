#!/usr/bin/env python3
"""Sends the built server the largest uploads, and checks that a luthier isn't kept waiting."""
import contextlib

from client import (FORM_TYPE, check, connect, finished_sheet, form, join, largest_form, recording,
                    running_server, single_check, text_field, upload, waiting)

with running_server():
    school, luthier = join("school"), join("luthier")

    # A form that's still arriving doesn't hold the account's turn.
    with contextlib.closing(connect()) as slow:
        slow.request("POST", "/recordings", largest_form[:1_000_000], {
            "authorization": f"Bearer {school}",
            "content-type": FORM_TYPE,
            "content-length": len(largest_form),
        })
        upload(school, largest_form)

    before = waiting(school)
    upload(luthier, single_check)
    check(finished_sheet(luthier), 1, "A2", 111)
    assert waiting(school) >= max(before - 6, 1), "the luthier waited for the orchestra"

# The backlog is really on the disk, so it outlasts the kill.
with running_server():
    check(finished_sheet(school), 16, "E1", 41)

    # Nearly 64 MB again, in as many files as a form may have.
    upload(school, form("violin", [recording(442, 16_000, 63_800)] * 1_000))
    check(finished_sheet(school)[16:], 1_000, "A4", 442)

    # The largest form with the longest skip, which leaves 0.4 s of each file.
    upload(school, text_field("skip_ms", 10_000) + largest_form)
    skipped = finished_sheet(school)[1_016:]
    check(skipped, 16, "E1", 41)
    assert {row["skip_ms"] for row in skipped} == {"10000"}, skipped
