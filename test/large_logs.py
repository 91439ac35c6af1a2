# What the tests of a download's speed share. They need psql, and an empty database in DATABASE_URL.
import hashlib
import os
import subprocess

from harness import request, serving

# The sites take turns at their jobs. Each is a pass, three readings and a pass, and with an
# isolation it has three more rows. The triggers would refuse a row that's added in its final state.
LOG = """
    set client_min_messages = error;
    insert into site select 'tenant:' || name, name, 'sue@example.com', 5, 3
    from unnest(array['north', 'south']) name;
    insert into st_seat (tenant, who, role) select site.id, st_member.id, 'manager' from site, st_member;
    insert into meter (site_id, name) select id, 'SN 4471' from site order by id;
    insert into source (site_id, name, nominal_volts, tolerance_volts)
    select id, 'Proving unit', 230, 23 from site order by id;

    create temporary view job as
    select n * 8 as base, n % 2 + 1 as rig, (array['tenant:north', 'tenant:south'])[n % 2 + 1] as site_id,
      timestamptz '2024-01-01Z' + n * interval '2 minutes' as at,
      case when {has_isolation} then n + 1 end as isolation_id,
      case when {has_tests} then n else n % 2 end * 8 as tests_base, {has_readings} as has_readings
    from generate_series(0, {jobs} - 1) n;
    alter table proving_test disable trigger user;
    alter table reading disable trigger user;
    alter table isolation disable trigger user;
    alter table isolation_change disable trigger user;

    insert into isolation (id, site_id, circuit, points, opened_at, ends_at, status)
    select isolation_id, site_id, 'Feeder 4', array['L1', 'L2', 'L3'], at, at + '1 hour', 'closed'
    from job where isolation_id is not null;
    insert into proving_test
    select base + step, site_id, rig, at + step * interval '1 second', rig, 230, true
    from job, unnest(array[2, 6]) step where tests_base = base order by 1;
    analyze;
    insert into reading (id, site_id, meter_id, taken_at, conductor, measured_volts, max_dead_volts,
      window_minutes, closes_at, test_before_id, status, test_after_id, decided_at, isolation_id, counts_for)
    select base + step, site_id, rig, at + step * interval '1 second', 'L' || step - 2, 0.2, 3,
      5, at + (300 + step) * interval '1 second', tests_base + 2, 'accepted', tests_base + 6,
      at + '6 seconds', isolation_id, isolation_id
    from job, generate_series(3, 5) step where has_readings order by 1;
    insert into isolation_change
    select base + step, site_id, isolation_id, at + step * interval '1 second', status
    from job, (values (1, 'unproved'), (7, 'dead'), (8, 'closed')) change (step, status)
    where isolation_id is not null order by 1;
    vacuum analyze;
"""


def download(token, site, query=""):
    """Returns a file's number of entries and its hash."""
    lines, digest = 0, hashlib.sha256()
    with request(token, "GET", f"/sites/tenant:{site}/log.csv{query}") as file:
        assert file.status == 200, file.status
        while chunk := file.read(1 << 20):
            lines += chunk.count(b"\r")
            digest.update(chunk)
    return lines - 1, digest.hexdigest()


def psql(statements):
    command = ["psql", "-qAt", "--set=ON_ERROR_STOP=1", os.environ["DATABASE_URL"]]
    return subprocess.check_output(command, input=statements, text=True).strip()


def load(program, jobs, has_isolation, has_tests="true", has_readings="true"):
    """Each condition is SQL about a job's number n, which is even for North and odd for South."""
    with serving(program):
        psql(LOG.format(jobs=jobs, has_isolation=has_isolation, has_tests=has_tests, has_readings=has_readings))
