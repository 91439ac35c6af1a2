#!/usr/bin/env python3
# A download has Postgres read only a few rows for each entry, whichever kind of entry its site went
# without, and for however long. This counts rows, so it doesn't depend on the machine's speed.
import os
import sys

sys.dont_write_bytecode = True
from harness import log_in, serving, wait_until
from large_logs import download, load, psql

PROGRAM = os.environ["PROGRAM"]
MAX_ROWS_PER_ENTRY = 6


def rows_read():
    # A connection's counts may only be reported as it ends.
    others = """
        select count(*) from pg_stat_activity
        where datname = current_database() and backend_type = 'client backend' and pid <> pg_backend_pid()
    """
    wait_until(lambda: psql(others) == "0")
    return int(psql("select sum(seq_tup_read + idx_tup_fetch) from pg_stat_user_tables"))


# South goes without isolations, then tests and then readings. After that, North gives up isolations.
load(
    PROGRAM,
    48_000,
    has_isolation="(n % 2, n / 12000) not in ((1, 0), (0, 3))",
    has_tests="(n % 2, n / 12000) <> (1, 1)",
    has_readings="(n % 2, n / 12000) <> (1, 2)",
)

for site, expected in [("south", 144_000), ("north", 174_000)]:
    before = rows_read()
    with serving(PROGRAM):
        entries, _ = download(log_in("admin")["token"], site)
    assert entries == expected, (site, entries)
    cost = (rows_read() - before) / entries
    print(f"{site}: {cost:.1f} rows for each entry")
    assert 1 <= cost <= MAX_ROWS_PER_ENTRY, (site, cost)
