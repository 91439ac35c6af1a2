#!/usr/bin/env python3
# Races two copies of the built server on one database, with a real mail relay.
import sys
import time
from datetime import datetime, timedelta, timezone

sys.dont_write_bytecode = True
from harness import BATCH, Rig, history, log_in, send, take_mails, time_of, two_copies, wait_until_told

# ## Verdicts


def each_reading_gets_the_tests_beside_it(rig, pool):
    rig.prove()
    list(pool.map(lambda i: (rig.prove if i % 5 == 0 else rig.read)(copy=i), range(300)))
    rig.prove()
    log = rig.log()
    assert len(log) == 302
    tests = [int(line["id"]) for line in log if line["kind"] == "proving_test"]
    for line in log:
        if line["kind"] == "reading":
            assert line["result"] == "accepted", line
            assert int(line["test_before_id"]) == max(i for i in tests if i < int(line["id"])), line
            assert int(line["test_after_id"]) == min(i for i in tests if i > int(line["id"])), line


def twins_are_recorded_once(rig, pool):
    assert len(set(pool.map(lambda i: rig.prove(copy=i, key="twin")["id"], range(8)))) == 1
    assert len(rig.log()) == 1


def racing_failures_spoil_just_the_readings_beside_them(rig, pool):
    def post(i):
        if i % 3:
            return rig.read(copy=i)
        return rig.prove(0 if i % 9 == 0 else 230, copy=i)

    rig.prove()
    list(pool.map(post, range(300)))
    rig.prove()
    wait_until_told(rig)
    log = rig.log()
    assert len(log) == 302
    for at, line in enumerate(log):
        if line["kind"] == "reading":
            before = [other for other in log[:at] if other["kind"] == "proving_test"][-1]
            after = [other for other in log[at:] if other["kind"] == "proving_test"][0]
            if before["result"] == "failed":
                expected = ("failed", "test_failed_before", "")
            elif after["result"] == "failed":
                expected = ("failed", "test_failed_after", after["id"])
            else:
                expected = ("accepted", "", after["id"])
            assert (line["result"], line["reason"], line["test_after_id"]) == expected, line
            assert line["test_before_id"] == before["id"], line
    assert len(take_mails()) == sum(1 for line in log if line["reason"]) > 0


# ## Isolations


def a_voltage_that_races_the_last_passes_stops_work_if_it_was_dead(a, pool):
    b, c = a.with_new_meter("B"), a.with_new_meter("C")
    ids = [a.isolate(["L1", "L2"], permit=f"<{n}>") for n in range(40)]
    a.prove()
    b.prove()
    for n, isolation_id in enumerate(ids):
        a.read(0.2, "L1", isolation_id)
        b.read(0.2, "L2", isolation_id)
        posts = [pool.submit(a.prove, copy=0), pool.submit(b.prove, copy=1)]
        time.sleep(n / 4000)
        posts.append(pool.submit(c.read, 230, "L1", isolation_id, copy=n))
        for post in posts:
            post.result()

    wait_until_told(a)
    log, subjects = a.log(), [mail["subject"] for mail in take_mails()]
    stops = [subject for subject in subjects if subject.startswith("STOP WORK")]
    assert len(subjects) == len(ids)
    for n, isolation_id in enumerate(ids):
        stops_work = any(f"<{n}>" in subject for subject in stops)
        assert history(log, isolation_id) == ["unproved"] + ["dead"] * stops_work + ["live"]


# ## Downloads


def downloads_hold_together_while_meters_post(first, pool):
    def bracket_readings(rig):
        for i in range(300):
            rig.prove(copy=i)
            rig.read(copy=i + 1)

    rigs = [first] + [first.with_new_meter(f"M-{n}") for n in range(3)]
    posting = [pool.submit(bracket_readings, rig) for rig in rigs]
    logs = []
    while not all(meter.done() for meter in posting):
        logs.append([(line["id"], line["test_before_id"], line["test_after_id"]) for line in first.log()])
    for meter in posting:
        meter.result()

    final = first.log()
    assert len(final) == 2400 and any(BATCH < len(log) < len(final) for log in logs)
    for log in logs:
        ids = {entry[0] for entry in log}
        assert len(ids) == len(log)
        assert not {named for entry in log for named in entry[1:] if named} - ids
        for meter in {line["meter"] for line in final}:
            is_there = [line["id"] in ids for line in final if line["meter"] == meter]
            assert is_there == sorted(is_there, reverse=True), f"{meter}'s entries have a hole"


def check_period(log, period, before):
    """`before` is the whole log, from before the period was downloaded."""
    ids = [int(line["id"]) for line in log]
    assert ids == sorted(set(ids))
    assert {int(line["id"]) for line in before if period[0] <= time_of(line) < period[1]} <= set(ids)
    named = {line[side] for line in log for side in ["test_before_id", "test_after_id"]}
    assert {int(i) for i in named if i} <= set(ids)


def replay_isolation(log, isolation_id, points):
    """Returns the statuses that a file's readings and tests give it, in order."""
    latest, statuses = {}, ["unproved"]
    for line in log:
        if line["kind"] == "reading" and line["isolation_id"] == str(isolation_id):
            latest[line["conductor"]] = line
        seconds = [latest.get(point, {}).get("test_after_id") for point in points]
        status = "dead" if all(i and int(i) <= int(line["id"]) for i in seconds) else "unproved"
        if status != statuses[-1]:
            statuses.append(status)
    return statuses


def dead_rows_have_their_readings_while_meters_race(first, pool):
    def prove_points(n):
        for i in range(200):
            rigs[n].read(0.2, points[n % 2], ids[i % 2], copy=i)
            rigs[n].read(0.2, points[n // 2], ids[1 - i % 2], copy=i)
            rigs[n].prove(copy=i + 1)

    points = ["L1", "L2"]
    ids = [first.isolate(points), first.isolate(points)]
    rigs = [first] + [first.with_new_meter(f"M-{n}") for n in range(3)]
    for rig in rigs:
        rig.prove()
    posting = [pool.submit(prove_points, n) for n in range(4)]
    logs = []
    while not all(meter.done() for meter in posting):
        whole = first.log()
        now = datetime.now(timezone.utc)
        period = (now - timedelta(milliseconds=30), now + timedelta(milliseconds=len(logs) % 20))
        logs += [whole, first.log(period)]
        check_period(logs[-1], period, whole)
    for meter in posting:
        meter.result()

    final = first.log()
    for isolation_id in ids:
        assert history(final, isolation_id) == replay_isolation(final, isolation_id, points)
    for log in logs + [final]:
        latest = {}
        for line in log:
            if line["kind"] == "reading":
                latest[line["isolation_id"], line["conductor"]] = line["result"]
            elif line["result"] == "dead":
                assert all(latest[line["isolation_id"], point] == "accepted" for point in points), line


# ## Admins


def admins_who_were_added_together_do_not_tie(names, pool):
    admins = [log_in(name) for name in names]

    def disable_the_other(n):
        return send(admins[n]["token"], "POST", f"/accounts/{admins[1 - n]['id']}/disable", copy=n)[0]

    # The loser gets 401 if they've already been disabled.
    assert sorted(pool.map(disable_the_other, range(2))) in ([204, 401], [204, 403])


with two_copies() as (admin, pool):
    each_reading_gets_the_tests_beside_it(Rig(admin, "race"), pool)
    twins_are_recorded_once(Rig(admin, "twins"), pool)
    racing_failures_spoil_just_the_readings_beside_them(Rig(admin, "faulty"), pool)
    a_voltage_that_races_the_last_passes_stops_work_if_it_was_dead(Rig(admin, "stop"), pool)
    downloads_hold_together_while_meters_post(Rig(admin, "audit"), pool)
    dead_rows_have_their_readings_while_meters_race(Rig(admin, "shared"), pool)

new_admins = ["bo", "cy"]
with two_copies(new_admins) as (_, pool):
    admins_who_were_added_together_do_not_tie(new_admins, pool)
