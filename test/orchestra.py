#!/usr/bin/env python3
"""Sends the built server the largest uploads, and checks that a luthier isn't kept waiting.

It writes the raw format and works out the cents by itself, as a check on the server's own.
"""
import contextlib
import csv
import http.client
import io
import json
import math
import os
import struct
import subprocess
import tempfile
import time
from concurrent.futures import ThreadPoolExecutor, as_completed

MAX_FILE_BYTES = 4_000_000
FORM_TYPE = "multipart/form-data; boundary=cut-here"


def start(**settings):
    server = subprocess.Popen([os.environ["PROGRAM"]], stdout=subprocess.PIPE,
                              env={**os.environ, "WORKERS": "1", "STET_MEMORY": "2G", **settings})
    assert server.stdout.readline(), "the server didn't start"
    return server


def connect():
    return http.client.HTTPConnection("127.0.0.1", int(os.environ["PORT"]), timeout=60)


def call(token, method, path, body=None, content_type="application/json"):
    headers = {"content-type": content_type} if body else {}
    if token:
        headers["authorization"] = f"Bearer {token}"
    connection = connect()
    connection.request(method, path, body, headers)
    reply = connection.getresponse()
    text = reply.read().decode("utf-8-sig")
    assert reply.status < 300, (method, path, reply.status, text)
    return text


def join(name):
    login = json.dumps({"name": name, "password": "a long password"})
    return json.loads(call(None, "POST", "/join", login))["token"]


def recording(hertz, rate, size):
    """Returns a file of `size` bytes. A whole number of hertz lets one second repeat."""
    def level(i):
        return sum(math.sin(math.tau * hertz * k * i / rate) / k for k in (1, 2, 3))

    second = struct.pack(f"<{rate}h", *(round(15_000 * level(i)) for i in range(rate)))
    return (b"STRG" + struct.pack("<I", rate) + second * (size // len(second) + 1))[:size]


def form(tuning, files):
    head = f'--cut-here\r\ncontent-disposition: form-data; name="{tuning}"; filename="a.raw"\r\n\r\n'
    return b"".join(head.encode() + file + b"\r\n" for file in files) + b"--cut-here--\r\n"


def upload(token, body):
    call(token, "POST", "/recordings", body, FORM_TYPE)


def sheet(token):
    return list(csv.DictReader(io.StringIO(call(token, "GET", "/readings.csv"))))


def waiting(token):
    return sum(row["status"] == "waiting" for row in sheet(token))


def finished_sheet(token):
    deadline = time.monotonic() + 120
    while waiting(token):
        assert time.monotonic() < deadline, "the readings didn't appear"
        time.sleep(0.05)
    return sheet(token)


def check(rows, count, note, hertz):
    assert len(rows) == count, len(rows)
    for row in rows:
        estimate, target = float(row["estimate_hz"]), float(row["target_hz"])
        assert row["note"] == note and abs(estimate - hertz) < 0.001, row
        assert row["cents"] == f"{1200 * math.log2(estimate / target):.1f}", row


# Nearly 64 MB, in the files that take longest to analyze.
longest = recording(41, 192_000, MAX_FILE_BYTES)
largest_form = form("bass", [longest] * 15 + [longest[:3_990_000]])
single_check = form("guitar", [recording(111, 44_100, 88_208)])


def check_in_crowd(school_count):
    """Schools send twelve forms at once, and a luthier checks strings until they're all accepted.

    Each wait is counted in the forms that went ahead, since its time depends on the machine.
    """
    with tempfile.TemporaryDirectory(dir=".") as data, ThreadPoolExecutor(12) as pool:
        server = start(DATA=data)
        try:
            schools, luthier = [join(f"school{i}") for i in range(school_count)], join("luthier")
            sent = [pool.submit(upload, schools[i % school_count], largest_form) for i in range(12)]
            next(as_completed(sent))

            def accepted():
                return sum(each.done() and not each.exception() for each in sent)

            checks = 0
            while not all(each.done() for each in sent):
                before = accepted()
                upload(luthier, single_check)
                to_upload = accepted() - before
                checks += 1
                check(finished_sheet(luthier), checks, "A2", 111)
                to_read = accepted() - before

                # A form can be saved after each analysis, and the queue gives a turn to the oldest
                # job between each two accounts' turns.
                assert to_upload <= 3 and to_read <= 3 + 2 * school_count, (
                    f"the upload waited for {to_upload} forms, and its reading for {to_read}")

            assert accepted() == 12, [each.exception() for each in sent]
        finally:
            server.kill()
            server.wait()


check_in_crowd(1)
check_in_crowd(3)

server = start()
try:
    school, luthier = join("school"), join("luthier")

    # A form that's still arriving doesn't hold the account's turn.
    with contextlib.closing(connect()) as slow:
        slow.request("POST", "/recordings", largest_form[:1_000_000], {
            "authorization": f"Bearer {school}",
            "content-type": FORM_TYPE,
            "content-length": len(largest_form),
        })
        upload(school, largest_form)

    before = waiting(school)
    upload(luthier, single_check)
    check(finished_sheet(luthier), 1, "A2", 111)
    assert waiting(school) >= max(before - 6, 1), "the luthier waited for the orchestra"

    # The backlog is really on the disk.
    server.kill()
    server.wait()
    server = start()
    check(finished_sheet(school), 16, "E1", 41)

    # Nearly 64 MB again, in as many files as a form may have.
    upload(school, form("violin", [recording(442, 16_000, 63_800)] * 1_000))
    check(finished_sheet(school)[16:], 1_000, "A4", 442)
finally:
    server.kill()
    server.wait()
