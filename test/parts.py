#!/usr/bin/env python3
"""Uploads the largest checklist in small parts, which are as quick at its end as at its start."""
import statistics
import time

from service import add_log, add_sample, call, filled_in, two_servers, upload

PART = 100


def time_part(auditor, sample, positions, start):
    end = start + PART
    file = filled_in(positions[start:end], "yes", "")
    began = time.monotonic()
    result = upload(auditor, sample, file)
    took = time.monotonic() - began
    assert result == (PART, end, 0, "passed" if end == len(positions) else "open")
    return took


with two_servers() as (keeper, auditor):
    log_id = add_log(keeper, 1_000_000)
    sample, twin = add_sample(auditor, log_id), add_sample(auditor, log_id)
    positions = call(auditor, sample)["positions"]
    for start in range(0, 2000, PART):
        time_part(auditor, sample, positions, start)
    middle = filled_in(positions[2000:98_000], "yes", "")
    assert upload(auditor, sample, middle) == (96_000, 98_000, 0, "open")

    # The last parts take turns with the first ones of its twin, so other scripts slow both alike.
    early, late = [], []
    for start in range(0, 2000, PART):
        early.append(time_part(auditor, twin, positions, start))
        late.append(time_part(auditor, sample, positions, 98_000 + start))
    assert statistics.median(late) < 2 * statistics.median(early), (early, late)
