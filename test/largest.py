#!/usr/bin/env python3
"""Runs the largest audits through two copies of the built server that share a database.

The samples are compared with README.md's recipe, which reference.py has.
Then the largest checklists are uploaded, alone and among other uploads.
"""
import csv
import time
import urllib.parse
from concurrent.futures import ThreadPoolExecutor

from reference import binomial_tail, draw, exact_tail, siphash24
from service import (
    MAX_LOG_SIZE, MAX_SAMPLE_SIZE, PORTS, SEED, add_log, add_sample, call, filled_in, send,
    status_of, two_servers, upload, wait_until,
)

MAX_CATCH = 100
MAX_UPLOAD = 16 * 2**20


def check_largest_sample(auditor, log_id, log_size, tampered, positions, confidence):
    """Six audits at once each store this sample, and every route that shows or redraws it agrees."""
    plan = {"sample_size": MAX_SAMPLE_SIZE, "tampered": tampered, "catch_at_least": MAX_CATCH}
    body = {**plan, "log_id": log_id, "seed": SEED, "period_seconds": 86_400}
    audits = [f"/audits/{call(auditor, '/audits', body, port=port)['id']}" for port in PORTS * 3]
    wait_until(lambda: all(call(auditor, audit)["runs"] for audit in audits))

    for audit in audits:
        assert len(call(auditor, f"{audit}/samples")["items"]) == 1
        sample = call(auditor, f"{audit}/samples/1", port=PORTS[1])
        assert sample["positions"] == positions
        assert abs(sample["confidence"] - confidence) < 1e-9, (sample["confidence"], confidence)

    rows = list(csv.reader(send(auditor, f"{audit}/samples/1/checklist.csv").splitlines()))
    assert [int(row[0].lstrip("'")) for row in rows[1:]] == positions

    given = {"seed": SEED, "log_size": log_size}
    assert call(auditor, f"{audit}/samples/1/confirm", given)["confirmed"]
    assert call(auditor, "/redraw", {**given, "sample_size": MAX_SAMPLE_SIZE})["positions"] == positions
    query = urllib.parse.urlencode({**plan, "log_size": log_size})
    assert call(auditor, f"/confidence?{query}")["confidence"] == sample["confidence"]


def check_largest_upload(auditor, log_id, positions):
    """A file of the largest size is recorded and downloads as it was sent, and no larger is read."""
    sample, size = add_sample(auditor, log_id), len(positions)
    file = filled_in(positions, "yes", "a" * 40)
    began = time.monotonic()
    assert upload(auditor, sample, file) == (size, size, 0, "passed")
    assert time.monotonic() - began < 10

    notes = "=" + "b" * 135
    file = filled_in(reversed(positions), "no", notes).ljust(MAX_UPLOAD, "\n")
    assert len(file) == MAX_UPLOAD
    assert upload(auditor, sample, file) == (size, size, size, "failed")
    assert status_of(auditor, f"{sample}/findings", {"content-length": MAX_UPLOAD + 1}) == 413
    assert status_of(auditor, f"{sample}/confirm", {"content-length": 65_537}) == 413

    upload(auditor, sample, filled_in(positions[1::2], "no", "short"))
    sheet = send(auditor, f"{sample}/checklist.csv")
    rows = list(csv.reader(sheet.splitlines()))[1:]
    assert [int(row[0].lstrip("'")) for row in rows] == positions
    pair = [["no", "Ann", f"'{notes}"], ["no", "Ann", "short"]]
    assert [row[1:] for row in rows] == pair * (size // 2)
    assert upload(auditor, sample, sheet) == (0, size, size, "failed")


def check_uploads_at_once(auditor, log_id, positions):
    """Large uploads get through, while both copies keep taking small ones for another run."""
    *large, busy = [add_sample(auditor, log_id) for _ in range(4)]
    file, size = filled_in(positions, "yes", "a" * 40), len(positions)

    def upload_one(i):
        return upload(auditor, busy, filled_in([positions[i]], "yes", ""), PORTS[i % 2])

    with ThreadPoolExecutor(12) as pool:
        # The last run is sent the same file twice.
        sent = [
            pool.submit(upload, auditor, sample, file, PORTS[i % 2])
            for i, sample in enumerate(large + large[-1:])
        ]
        small = []
        while not all(each.done() for each in sent):
            small += pool.map(upload_one, range(len(small), len(small) + 8))

    results = sorted(each.result() for each in sent)
    assert results == [(recorded, size, 0, "passed") for recorded in [0, size, size, size]]
    assert sorted(small) == [(1, i + 1, 0, "open") for i in range(len(small))]


# The example in the paper that defines SipHash.
assert siphash24(bytes(range(16)), bytes(range(15))) == 0xA129CA6149BE45E5

with two_servers() as (keeper, auditor):
    log_id, tampered = add_log(keeper, MAX_LOG_SIZE), MAX_LOG_SIZE // 1000
    positions = draw(SEED, MAX_LOG_SIZE, MAX_SAMPLE_SIZE)
    confidence = binomial_tail(MAX_SAMPLE_SIZE, tampered / MAX_LOG_SIZE, MAX_CATCH)
    check_largest_sample(auditor, log_id, MAX_LOG_SIZE, tampered, positions, confidence)
    check_largest_upload(auditor, log_id, positions)
    check_uploads_at_once(auditor, log_id, positions)

    # Here the sample is two fifths of the log, so each draw changes the odds of the next.
    positions = draw(SEED, 250_000, MAX_SAMPLE_SIZE)
    confidence = exact_tail(250_000, MAX_SAMPLE_SIZE, 260, MAX_CATCH)
    check_largest_sample(auditor, add_log(keeper, 250_000), 250_000, 260, positions, confidence)

    # Drawing a whole log takes the most hashes, since the last few positions are rarely hit.
    log_id, positions = add_log(keeper, MAX_SAMPLE_SIZE), list(range(MAX_SAMPLE_SIZE))
    check_largest_sample(auditor, log_id, MAX_SAMPLE_SIZE, MAX_CATCH, positions, 1)
