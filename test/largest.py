#!/usr/bin/env python3
"""Runs the largest audits through two copies of the built server that share a database.

The samples are compared with README.md's recipe, which is written out here a second time.
Then the largest checklists are uploaded, alone and among other uploads.
"""
import contextlib
import csv
import hashlib
import http.client
import json
import math
import os
import struct
import subprocess
import time
import urllib.parse
import urllib.request
from concurrent.futures import ThreadPoolExecutor

ADMIN_TOKEN = "the-admin-token-for-this-script"
SEED = "🎲" * 200
PORTS = [int(os.environ["PORT"]), int(os.environ["PORT"]) + 1]
MAX_LOG_SIZE, MAX_SAMPLE_SIZE, MAX_CATCH = 2**53 - 1, 100_000, 100
MAX_UPLOAD = 16 * 2**20
HEADER = "position (from zero),intact,checked by,notes\r\n"
MASK = 2**64 - 1


def siphash24(key, message):
    k0, k1 = struct.unpack("<QQ", key)
    a, b = k0 ^ 0x736F6D6570736575, k1 ^ 0x646F72616E646F6D
    c, d = k0 ^ 0x6C7967656E657261, k1 ^ 0x7465646279746573

    def rotate(x, by):
        return (x << by | x >> 64 - by) & MASK

    def rounds(count):
        nonlocal a, b, c, d
        for _ in range(count):
            a, c = a + b & MASK, c + d & MASK
            b, d = rotate(b, 13) ^ a, rotate(d, 16) ^ c
            a, c = rotate(a, 32) + d & MASK, c + b & MASK
            b, d = rotate(b, 17) ^ c, rotate(d, 21) ^ a
            c = rotate(c, 32)

    padded = message + bytes(7 - len(message) % 8) + bytes([len(message)])
    for (word,) in struct.iter_unpack("<Q", padded):
        d ^= word
        rounds(2)
        a ^= word
    c ^= 0xFF
    rounds(4)
    return a ^ b ^ c ^ d


def draw(seed, log_size, sample_size):
    key = hashlib.sha256(seed.encode()).digest()[:16]
    chosen, counter = set(), 0
    while len(chosen) < min(sample_size, log_size):
        value = siphash24(key, struct.pack("<QQ", log_size, counter))
        if value < 2**64 - 2**64 % log_size:
            chosen.add(value % log_size)
        counter += 1
    return sorted(chosen)


def binomial_tail(draws, chance, at_least):
    """On a log this large, drawing with replacement has the same odds to well over nine places."""
    return 1 - sum(
        math.exp(
            math.log(math.comb(draws, n)) + n * math.log(chance) + (draws - n) * math.log1p(-chance)
        )
        for n in range(at_least)
    )


def exact_tail(log_size, size, tampered, at_least):
    """The textbook's formula. Python divides whole numbers of any size to the nearest float."""
    intact = log_size - tampered
    ways, misses = math.comb(intact, size), 0
    for caught in range(at_least):
        misses += math.comb(tampered, caught) * ways
        ways = ways * (size - caught) // (intact - size + caught + 1)
    return 1 - misses / math.comb(log_size, size)


def send(token, path, body=None, port=PORTS[0]):
    """A body that's already text is sent as CSV."""
    content_type = "text/csv" if isinstance(body, str) else "application/json"
    text = json.dumps(body) if isinstance(body, dict) else body
    request = urllib.request.Request(
        f"http://127.0.0.1:{port}{path}",
        data=None if text is None else text.encode(),
        headers={"authorization": f"Bearer {token}", "content-type": content_type},
    )
    with urllib.request.urlopen(request, timeout=60) as reply:
        return reply.read().decode("utf-8-sig")


def call(*args, **options):
    return json.loads(send(*args, **options))


def wait_until(is_done):
    deadline = time.monotonic() + 90
    while not is_done():
        assert time.monotonic() < deadline, "timed out"
        time.sleep(0.1)


def is_up(port):
    try:
        send(ADMIN_TOKEN, "/healthz", port=port)
    except OSError:
        return False
    return True


def add_account(role):
    added = call(ADMIN_TOKEN, "/accounts", {"name": role, "role": role})
    return call(ADMIN_TOKEN, f"/accounts/{added['id']}/token", {})["token"]


def check(keeper, auditor, log_size, tampered, positions, confidence):
    log = call(keeper, "/logs", {"name": f"log of {log_size}", "size": log_size})
    plan = {"sample_size": MAX_SAMPLE_SIZE, "tampered": tampered, "catch_at_least": MAX_CATCH}
    body = {**plan, "log_id": log["id"], "seed": SEED, "period_seconds": 86_400}
    audits = [f"/audits/{call(auditor, '/audits', body, port=port)['id']}" for port in PORTS * 3]
    wait_until(lambda: all(call(auditor, audit)["runs"] for audit in audits))

    for audit in audits:
        assert len(call(auditor, f"{audit}/samples")["items"]) == 1
        sample = call(auditor, f"{audit}/samples/1", port=PORTS[1])
        assert sample["positions"] == positions
        assert abs(sample["confidence"] - confidence) < 1e-9, (sample["confidence"], confidence)

    rows = list(csv.reader(send(auditor, f"{audit}/samples/1/checklist.csv").splitlines()))
    assert [int(row[0].lstrip("'")) for row in rows[1:]] == positions

    given = {"seed": SEED, "log_size": log_size}
    assert call(auditor, f"{audit}/samples/1/confirm", given)["confirmed"]
    assert call(auditor, "/redraw", {**given, "sample_size": MAX_SAMPLE_SIZE})["positions"] == positions
    query = urllib.parse.urlencode({**plan, "log_size": log_size})
    assert call(auditor, f"/confidence?{query}")["confidence"] == sample["confidence"]


def status_of(token, path, headers, body=None):
    connection = http.client.HTTPConnection("127.0.0.1", PORTS[0], timeout=60)
    connection.request("POST", path, body, {"authorization": f"Bearer {token}", **headers})
    return connection.getresponse().status


def add_sample(auditor, size=MAX_SAMPLE_SIZE):
    """Returns the path of a new sample from log 1."""
    plan = {"log_id": 1, "seed": SEED, "sample_size": size, "tampered": 1}
    audit = f"/audits/{call(auditor, '/audits', {**plan, 'period_seconds': 86_400})['id']}"
    wait_until(lambda: call(auditor, audit)["runs"])
    return f"{audit}/samples/1"


def filled_in(positions, intact, notes):
    return HEADER + "".join(f"'{position},{intact},Ann,{notes}\r\n" for position in positions)


def upload(auditor, sample, file, port=PORTS[0]):
    reply = call(auditor, f"{sample}/findings", file, port=port)
    return reply["recorded"], reply["checked"], reply["not_intact"], reply["outcome"]


def check_largest_upload(auditor, positions):
    sample, size = add_sample(auditor), len(positions)
    file = filled_in(positions, "yes", "a" * 40)
    began = time.monotonic()
    assert upload(auditor, sample, file) == (size, size, 0, "passed")
    assert time.monotonic() - began < 10

    notes = "=" + "b" * 135
    file = filled_in(reversed(positions), "no", notes).ljust(MAX_UPLOAD, "\n")
    assert len(file) == MAX_UPLOAD
    assert upload(auditor, sample, file) == (size, size, size, "failed")
    assert status_of(auditor, f"{sample}/findings", {"content-length": MAX_UPLOAD + 1}) == 413
    assert status_of(auditor, f"{sample}/confirm", {"content-length": 65_537}) == 413

    # A scene's client can't send an empty header.
    assert status_of(auditor, f"{sample}/findings", {"idempotency-key": ""}, HEADER) == 400

    upload(auditor, sample, filled_in(positions[1::2], "no", "short"))
    sheet = send(auditor, f"{sample}/checklist.csv")
    rows = list(csv.reader(sheet.splitlines()))[1:]
    assert [int(row[0].lstrip("'")) for row in rows] == positions
    pair = [["no", "Ann", f"'{notes}"], ["no", "Ann", "short"]]
    assert [row[1:] for row in rows] == pair * (size // 2)
    assert upload(auditor, sample, sheet) == (0, size, size, "failed")


def check_uploads_at_once(auditor, positions):
    """Large uploads get through, while both copies keep taking small ones for another run."""
    *large, busy = [add_sample(auditor) for _ in range(4)]
    file, size = filled_in(positions, "yes", "a" * 40), len(positions)

    def upload_one(i):
        return upload(auditor, busy, filled_in([positions[i]], "yes", ""), PORTS[i % 2])

    with ThreadPoolExecutor(12) as pool:
        # The last run is sent the same file twice.
        sent = [
            pool.submit(upload, auditor, sample, file, PORTS[i % 2])
            for i, sample in enumerate(large + large[-1:])
        ]
        small = []
        while not all(each.done() for each in sent):
            small += pool.map(upload_one, range(len(small), len(small) + 8))

    results = sorted(each.result() for each in sent)
    assert results == [(recorded, size, 0, "passed") for recorded in [0, size, size, size]]
    assert sorted(small) == [(1, i + 1, 0, "open") for i in range(len(small))]


@contextlib.contextmanager
def two_servers():
    """Starts both copies, and gives a keeper's token and an auditor's."""
    servers = [
        subprocess.Popen(
            [os.environ["PROGRAM"]], env={**os.environ, "PORT": str(port), "ADMIN_TOKEN": ADMIN_TOKEN}
        )
        for port in PORTS
    ]
    try:
        wait_until(lambda: all(is_up(port) for port in PORTS))
        yield add_account("keeper"), add_account("auditor")
    finally:
        for server in servers:
            server.terminate()
        for server in servers:
            server.wait()


def check_all(keeper, auditor):
    # The example in the paper that defines SipHash.
    assert siphash24(bytes(range(16)), bytes(range(15))) == 0xA129CA6149BE45E5

    tampered = MAX_LOG_SIZE // 1000
    positions = draw(SEED, MAX_LOG_SIZE, MAX_SAMPLE_SIZE)
    confidence = binomial_tail(MAX_SAMPLE_SIZE, tampered / MAX_LOG_SIZE, MAX_CATCH)
    check(keeper, auditor, MAX_LOG_SIZE, tampered, positions, confidence)
    check_largest_upload(auditor, positions)
    check_uploads_at_once(auditor, positions)

    # Here the sample is two fifths of the log, so each draw changes the odds of the next.
    positions = draw(SEED, 250_000, MAX_SAMPLE_SIZE)
    confidence = exact_tail(250_000, MAX_SAMPLE_SIZE, 260, MAX_CATCH)
    check(keeper, auditor, 250_000, 260, positions, confidence)

    # Drawing a whole log takes the most hashes, since the last few positions are rarely hit.
    check(keeper, auditor, MAX_SAMPLE_SIZE, MAX_CATCH, list(range(MAX_SAMPLE_SIZE)), 1)


if __name__ == "__main__":
    with two_servers() as tokens:
        check_all(*tokens)
