#!/usr/bin/env python3
# Times the downloads of two sites, one of which took up isolations halfway through its log. It
# takes minutes, and needs psql and an empty database:
#
#     stet build && DATA=$(mktemp -d) kit/bin/with-database slow/download.py tmp/main
#
# Given several builds, the oldest first, it also checks that they write the same files.
import sys
import time
from pathlib import Path

sys.dont_write_bytecode = True
sys.path.insert(0, str(Path(__file__).resolve().parents[1] / "test"))
from harness import log_in, serving
from large_logs import download, load

YEAR = "?from=2024-01-01T00:00:00Z&to=2025-01-01T00:00:00Z"
ENTRIES = {
    ("north", ""): 2_832_000,
    ("south", ""): 2_301_000,
    ("north", YEAR): 1_054_080,
    ("south", YEAR): 658_800,
}

programs, digests, seconds = sys.argv[1:], {}, {}
load(programs[0], 708_000, has_isolation="n % 2 = 0 or n >= 354000")
for program in programs:
    with serving(program):
        token = log_in("admin")["token"]
        for (site, query), expected in ENTRIES.items():
            began = time.monotonic()
            entries, digest = download(token, site, query)
            seconds[site, query] = time.monotonic() - began
            print(f"{program}: {entries:,} of {site}'s in {seconds[site, query]:.1f} s", flush=True)
            assert (entries, digest) == (expected, digests.setdefault((site, query), digest))

for query in ["", YEAR]:
    assert seconds["south", query] <= seconds["north", query], "the shorter file took longer"
