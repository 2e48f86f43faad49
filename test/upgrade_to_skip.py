#!/usr/bin/env python3
"""Starts the built server on data that the release before skip_ms wrote.

before_skip/data.tar.xz is that release's data folder, less its reserved space, and
before_skip/sheet.csv is the sheet that it gave. The account has a tuning named skip_ms, which is a
bass's strings in reverse order, and the first two rows are one low E in hiss, as each of those.

That release was then killed as it accepted a long bass recording, a thump and then a guitar's A,
430 Hz and then 440 Hz on a violin, and the low E twice more. It ignored that form's skip_ms of 300.
"""
import csv
import json
import pathlib
import tarfile

from client import call, check, finished_sheet, start

earlier = pathlib.Path(__file__).parent / "before_skip"
with tarfile.open(earlier / "data.tar.xz") as archive:
    archive.extractall()
with open(earlier / "sheet.csv", newline="") as file:
    stored = [{**row, "skip_ms": "0"} for row in csv.DictReader(file)]

# The second start reads old rows and new ones together.
for _ in range(2):
    server = start(DATA="data")
    try:
        login = json.dumps({"name": "school", "password": "a long password"})
        token = json.loads(call(None, "POST", "/login", login))["token"]
        rows = finished_sheet(token)
        assert rows[:len(stored)] == stored, rows
        listed = json.loads(call(token, "GET", "/recordings"))["recordings"]
        assert [each["skip_ms"] for each in listed] == [0] * len(rows), listed

        long, thumped, rising, as_bass, as_saved = rows[len(stored):]
        check([long], 1, "E1", 40)
        assert thumped["reason"] == "no_pitch" and rising["cents"] == "-19.3", rows

        # The low E that was waiting is timed by today's rules, and the stored ones aren't.
        assert as_bass["estimate_hz"] == as_saved["estimate_hz"], rows
        assert as_bass["note"] == "E1" and abs(float(as_bass["cents"])) <= 0.5, rows
        assert as_bass["estimate_hz"] not in [row["estimate_hz"] for row in stored], rows
    finally:
        server.kill()
        server.wait()
