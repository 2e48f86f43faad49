#!/usr/bin/env python3
"""Sends the built server the largest form in the lowest tuning, and then a luthier's check."""
import json
import struct

from client import (MAX_FILE_BYTES, call, check, finished_sheet, form, join, recording,
                    running_server, single_check, text_field, upload, waiting)

# The lowest target has the longest search, and a whistle at half of the rate fills it with peaks.
lowest = recording(27, 192_000, MAX_FILE_BYTES)
whistle = (lowest[:8] + struct.pack("<2h", 9_000, -9_000) * 1_000_000)[:MAX_FILE_BYTES]
at_390 = text_field("a4_hz", 390)

with running_server():
    school, luthier = join("school"), join("luthier")
    call(school, "PUT", "/tunings/low", json.dumps({"strings": [{"note": "B0", "offset": -30}]}))
    upload(school, at_390 + form("low", [whistle] * 8 + [lowest] * 7 + [lowest[:3_990_000]]))

    before = waiting(school)
    upload(luthier, single_check)
    check(finished_sheet(luthier), 1, "A2", 111)
    assert waiting(school) >= max(before - 6, 1), "the luthier waited for the school"

    rows = finished_sheet(school)
    assert [row["reason"] for row in rows[:8]] == ["out_of_range"] * 8, rows
    check(rows[8:], 8, "B0", 27)
    assert rows[8]["target_hz"] == "26.8900", rows[8]
