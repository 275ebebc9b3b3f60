#!/usr/bin/env python3
"""Refuses an upload whose idempotency key is empty. A scene's client can't send an empty header."""
from service import HEADER, add_log, add_sample, status_of, two_servers

with two_servers() as (keeper, auditor):
    findings = add_sample(auditor, add_log(keeper, 1000), 5) + "/findings"
    assert status_of(auditor, findings, {"idempotency-key": ""}, HEADER) == 400
    assert status_of(auditor, findings, {"idempotency-key": "k"}, HEADER) == 200
