"""What the scripts share: starting the built server, calling it, and recordings to send it.

It writes the raw format and works out the cents by itself, as a check on the server's own.
"""
import contextlib
import csv
import http.client
import io
import json
import math
import os
import struct
import subprocess
import time

MAX_FILE_BYTES = 4_000_000
FORM_TYPE = "multipart/form-data; boundary=cut-here"


@contextlib.contextmanager
def running_server(**settings):
    """Runs the built server for the length of a `with` block, and then kills it."""
    server = subprocess.Popen([os.environ["PROGRAM"]], stdout=subprocess.PIPE,
                              env={**os.environ, "WORKERS": "1", "STET_MEMORY": "2G", **settings})
    try:
        assert server.stdout.readline(), "the server didn't start"
        yield
    finally:
        server.kill()
        server.wait()


def connect():
    return http.client.HTTPConnection("127.0.0.1", int(os.environ["PORT"]), timeout=60)


def call(token, method, path, body=None, content_type="application/json"):
    headers = {"content-type": content_type} if body else {}
    if token:
        headers["authorization"] = f"Bearer {token}"
    connection = connect()
    connection.request(method, path, body, headers)
    reply = connection.getresponse()
    text = reply.read().decode("utf-8-sig")
    assert reply.status < 300, (method, path, reply.status, text)
    return text


def token_from(path, name):
    login = json.dumps({"name": name, "password": "a long password"})
    return json.loads(call(None, "POST", path, login))["token"]


def join(name):
    return token_from("/join", name)


def log_in(name):
    return token_from("/login", name)


def recording(hertz, rate, size):
    """Returns a file of `size` bytes. A whole number of hertz lets one second repeat."""
    def level(i):
        return sum(math.sin(math.tau * hertz * k * i / rate) / k for k in (1, 2, 3))

    second = struct.pack(f"<{rate}h", *(round(15_000 * level(i)) for i in range(rate)))
    return (b"STRG" + struct.pack("<I", rate) + second * (size // len(second) + 1))[:size]


def text_field(name, value):
    """Returns a part to put in front of a form."""
    return f'--cut-here\r\ncontent-disposition: form-data; name="{name}"\r\n\r\n{value}\r\n'.encode()


def form(tuning, files):
    head = f'--cut-here\r\ncontent-disposition: form-data; name="{tuning}"; filename="a.raw"\r\n\r\n'
    return b"".join(head.encode() + file + b"\r\n" for file in files) + b"--cut-here--\r\n"


def upload(token, body):
    call(token, "POST", "/recordings", body, FORM_TYPE)


def sheet(token):
    return list(csv.DictReader(io.StringIO(call(token, "GET", "/readings.csv"))))


def waiting(token):
    return sum(row["status"] == "waiting" for row in sheet(token))


def finished_sheet(token):
    deadline = time.monotonic() + 120
    while waiting(token):
        assert time.monotonic() < deadline, "the readings didn't appear"
        time.sleep(0.05)
    return sheet(token)


def check(rows, count, note, hertz):
    assert len(rows) == count, len(rows)
    for row in rows:
        estimate, target = float(row["estimate_hz"]), float(row["target_hz"])
        assert row["note"] == note and abs(estimate - hertz) < 0.001, row
        assert row["cents"] == f"{1200 * math.log2(estimate / target):.1f}", row


# Nearly 64 MB, in the files that take longest to analyze.
longest = recording(41, 192_000, MAX_FILE_BYTES)
largest_form = form("bass", [longest] * 15 + [longest[:3_990_000]])
single_check = form("guitar", [recording(111, 44_100, 88_208)])
