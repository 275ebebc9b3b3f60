#!/usr/bin/env python3
"""Fills the largest sample with the longest findings, and downloads its checklist of 440 MB.

That's more than the memory that a request may use.
"""
import csv
import io
import urllib.request

from service import (
    HEADER, MAX_LOG_SIZE, PORTS, add_log, add_sample, call, filled_in, two_servers, upload,
)

NAME, NOTES = "🎲" * 100, "🎲" * 1000
ROWS_IN_AN_UPLOAD = 3700

with two_servers() as (keeper, auditor):
    sample = add_sample(auditor, add_log(keeper, MAX_LOG_SIZE))
    positions = call(auditor, sample)["positions"]
    size = len(positions)
    for start in range(0, size, ROWS_IN_AN_UPLOAD):
        part = positions[start : start + ROWS_IN_AN_UPLOAD]
        file = HEADER + "".join(f"{position},yes,{NAME},{NOTES}\n" for position in part)
        assert upload(auditor, sample, file)[:2] == (len(part), start + len(part))

    assert [item["notes"] for item in call(auditor, f"{sample}/findings")["items"]] == [NOTES] * 100

    request = urllib.request.Request(
        f"http://127.0.0.1:{PORTS[1]}{sample}/checklist.csv",
        headers={"authorization": f"Bearer {auditor}"},
    )
    with urllib.request.urlopen(request, timeout=60) as reply:
        # The download has begun, so it doesn't show this.
        assert upload(auditor, sample, filled_in(positions, "no", "")) == (size, size, size, "failed")

        rows = csv.reader(io.TextIOWrapper(reply, encoding="utf-8-sig", newline=""))
        assert next(rows) == HEADER.strip().split(",")
        for position, row in zip(positions, rows, strict=True):
            assert [row[0].lstrip("'"), *row[1:]] == [str(position), "yes", NAME, NOTES]
