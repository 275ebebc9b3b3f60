#!/usr/bin/env python3
"""Counts the findings that Postgres reads for uploads, which only need their own positions'.

The small uploads are drawn, with scattered positions and every kind of row. They're sent under
each kind of statistics, since those decide Postgres's plans, which it then keeps.
"""
import os
import random
import subprocess

from service import (
    add_account, add_log, add_sample, call, filled_in, two_servers, upload, wait_until,
)

SAMPLE_SIZE = 20_000
rng = random.Random(1)


def sql(statement):
    command = ["psql", "-XAtc", statement, os.environ["DATABASE_URL"]]
    return subprocess.check_output(command, text=True)


def statistic(view, column):
    return int(sql(f"select sum({column}) from {view} where relname = 'finding'"))


def argue(ann, bo, sample, positions, sizes):
    """Sends 40 small uploads, and returns how many findings they record."""
    recorded = 0
    for _ in range(10):
        chosen = rng.sample(positions, rng.choice(sizes))
        cleared = filled_in(chosen, "yes", f"cleared: {rng.random()}")
        assert upload(ann, sample, filled_in(chosen, "yes", "fine"))[0] == len(chosen)
        assert upload(ann, sample, filled_in(chosen, "no", ""))[0] == len(chosen)
        assert upload(bo, sample, cleared)[0] == len(chosen)
        assert upload(bo, sample, cleared)[0] == 0
        recorded += 3 * len(chosen)
    return recorded


with two_servers() as (keeper, ann):
    bo = add_account("auditor")
    log_id = add_log(keeper, 1_000_000)
    sql("alter table finding set (autovacuum_enabled = false)")

    # The statistics are of an empty table, then of other runs only, and then of this run too.
    recorded = 0
    for is_analyzed_again in [False, False, True]:
        sample = add_sample(ann, log_id, SAMPLE_SIZE)
        positions = call(ann, sample)["positions"]
        sql("analyze finding")
        recorded += argue(ann, bo, sample, positions, [1])
        recorded += upload(ann, sample, filled_in(positions[1000:], "yes", ""))[0]
        if is_analyzed_again:
            sql("analyze finding")
        recorded += argue(ann, bo, sample, positions, [1, 10, 100])

# A connection reports its counts when it ends, if not before.
wait_until(lambda: statistic("pg_stat_user_tables", "n_tup_ins") == recorded)
read = statistic("pg_stat_user_tables", "seq_tup_read")
read += statistic("pg_stat_user_indexes", "idx_tup_read")

# If the small uploads to just one of those runs read all of it, that would be 800,000.
assert read < 3 * recorded, (read, recorded)
