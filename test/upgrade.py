#!/usr/bin/env python3
"""Starts the built server on data that the release before saved tunings wrote.

earlier/data.tar.xz is that release's data folder, less its reserved space, and earlier/sheet.csv is
the sheet that it gave. It was then killed as it accepted eight recordings of a violin at 442 Hz.
"""
import csv
import json
import pathlib
import tarfile

from client import call, check, finished_sheet, start

earlier = pathlib.Path(__file__).parent / "earlier"
with tarfile.open(earlier / "data.tar.xz") as archive:
    archive.extractall()
with open(earlier / "sheet.csv", newline="") as file:
    stored = [{**row, "a4_hz": "440.0", "skip_ms": "0"} for row in csv.DictReader(file)]

# The second start reads old rows and new ones together.
for _ in range(2):
    server = start(DATA="data")
    try:
        login = json.dumps({"name": "school", "password": "a long password"})
        rows = finished_sheet(json.loads(call(None, "POST", "/login", login))["token"])
        assert rows[:len(stored)] == stored, rows

        were_waiting = rows[len(stored):]
        check(were_waiting, 8, "A4", 442)
        assert {(row["target_hz"], row["a4_hz"]) for row in were_waiting} == {("440.0000", "440.0")}
    finally:
        server.kill()
        server.wait()
