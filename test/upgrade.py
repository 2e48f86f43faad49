#!/usr/bin/env python3
"""Starts the built server on the data that each of two earlier releases wrote.

Each has a folder in releases/, named for what it didn't have yet. data.tar.xz is its data folder,
less its reserved space, and sheet.csv is the sheet that it gave. It was then killed as it accepted
one more form, whose recordings are still waiting.
"""
import csv
import json
import pathlib
import tarfile

from client import call, check, finished_sheet, log_in, running_server


def check_upgrade(release, added_columns, check_waiting):
    folder = pathlib.Path(__file__).parent / "releases" / release
    with tarfile.open(folder / "data.tar.xz") as archive:
        archive.extractall(release)
    with open(folder / "sheet.csv", newline="") as file:
        stored = [{**row, **added_columns} for row in csv.DictReader(file)]

    # The second start reads old rows and new ones together.
    for _ in range(2):
        with running_server(DATA=f"{release}/data"):
            school = log_in("school")
            rows = finished_sheet(school)
            assert rows[:len(stored)] == stored, rows
            listed = json.loads(call(school, "GET", "/recordings"))["recordings"]
            assert [each["skip_ms"] for each in listed] == [0] * len(rows), listed
            check_waiting(rows[len(stored):], stored)


def check_violins(were_waiting, _stored):
    """The last form had eight recordings of a violin at 442 Hz."""
    check(were_waiting, 8, "A4", 442)
    assert {(row["target_hz"], row["a4_hz"]) for row in were_waiting} == {("440.0000", "440.0")}


def check_unskipped(were_waiting, stored):
    """The account has a tuning named skip_ms, which is a bass's strings in reverse order. The first
    two stored rows are one low E in hiss, as each of those.

    The last form had a long bass recording, a thump and then a guitar's A, 430 Hz and then 440 Hz
    on a violin, and the low E twice more. That release ignored the form's skip_ms of 300.
    """
    long, thumped, rising, as_bass, as_saved = were_waiting
    check([long], 1, "E1", 40)
    assert thumped["reason"] == "no_pitch" and rising["cents"] == "-19.3", were_waiting

    # The low E that was waiting is timed by today's rules, and the stored ones aren't.
    assert as_bass["estimate_hz"] == as_saved["estimate_hz"], were_waiting
    assert as_bass["note"] == "E1" and abs(float(as_bass["cents"])) <= 0.5, were_waiting
    assert as_bass["estimate_hz"] not in [row["estimate_hz"] for row in stored], were_waiting


check_upgrade("before_saved_tunings", {"a4_hz": "440.0", "skip_ms": "0"}, check_violins)
check_upgrade("before_skip_ms", {"skip_ms": "0"}, check_unskipped)
