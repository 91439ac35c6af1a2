#!/usr/bin/env python3
# Runs the largest inputs through two copies of the built server, with a real mail relay.
import json
import sys
import uuid
from datetime import timedelta

sys.dont_write_bytecode = True
from harness import (
    BATCH, Rig, call, history, mails, send, take_mails, time_of, two_copies, wait_until, wait_until_told,
)

BACKLOG = 2000

# ## One post


def the_largest_reading_is_mailed_once(rig):
    longest = "\U0001f50c" * 200
    assert rig.read(-2_000_000, longest)["reason"] == "voltage_present"
    wait_until(lambda: rig.log()[0]["supervisor_told_at"])
    assert rig.log()[0]["conductor"] == longest
    [mail] = take_mails()
    assert "sue@example.com" in mail["to"], mail


def the_largest_failed_test_is_mailed(rig, source):
    rig.prove(-2_000_000)
    assert rig.read(conductor="\U0001f50c" * 200)["reason"] == "test_failed_before"
    wait_until_told(rig)
    [mail] = take_mails()
    text = mail.get_content()
    assert f"-2000000.000 V on this live source: {source}" in text, text
    assert {(line["site_id"], line["site"]) for line in rig.log()} == {(rig.site.split("/")[2], source)}


def the_longest_voltages_are_logged_once(rig):
    for route, start, logged in [
        ("proving-tests", f'{{"source_id":{rig.source_id},"measured_volts":253.', "253.001"),
        ("readings", '{"conductor":"L1","measured_volts":3.', "3.001"),
    ]:
        key = str(uuid.uuid4())
        for size, status in [(65_537, 413), (65_536, 201), (65_535, 201)]:
            body = start.ljust(size - 2, "0") + "1}"
            assert send(rig.key, "POST", f"{rig.site}/{route}", body, copy=size, key=key)[0] == status
        assert [line["result"] for line in rig.log() if line["measured_volts"] == logged] == ["failed"]
    wait_until_told(rig)
    assert len(take_mails()) == 1


def the_deepest_list_is_not_a_voltage(rig):
    for route, start in [
        ("proving-tests", f'{{"source_id":{rig.source_id},"measured_volts":'),
        ("readings", '{"conductor":"L1","measured_volts":'),
    ]:
        depth = (65_535 - len(start)) // 2
        status, text = send(rig.key, "POST", f"{rig.site}/{route}", start + "[" * depth + "]" * depth + "}")
        assert (status, json.loads(text)["error"]) == (400, "measured_volts: must be a number"), text
    assert rig.log() == []


# ## Many entries


def one_test_accepts_a_backlog(rig, pool):
    rig.prove()
    list(pool.map(lambda i: rig.read(copy=i), range(BACKLOG)))
    rig.prove()
    assert [line["result"] for line in rig.log()] == ["passed"] + ["accepted"] * BACKLOG + ["passed"]


def one_failed_test_spoils_a_backlog(rig, pool):
    rig.prove()
    list(pool.map(lambda i: rig.read(copy=i), range(BACKLOG)))
    rig.prove(0)
    assert [line["reason"] for line in rig.log()] == [""] + ["test_failed_after"] * BACKLOG + [""]
    wait_until_told(rig)
    assert len(take_mails()) == BACKLOG


def the_largest_isolations_are_listed_logged_and_mailed(rig):
    points = [chr(0x1F600 + n) * 200 for n in range(50)]
    name = "\U0001f50c" * 200
    ids = [rig.isolate(points, name, name) for _ in range(BATCH + 1)]
    rig.prove()
    for point in points:
        rig.read(0.2, point, ids[-1])
    rig.prove()
    page = call(rig.key, "GET", f"{rig.site}/isolations")["items"]
    assert [shown["status"] for shown in page] == ["dead"] + ["unproved"] * 99
    assert [point["conductor"] for point in page[0]["points"]] == points

    rig.read(-2_000_000, points[0], ids[-1])
    wait_until(lambda: mails)
    [mail] = take_mails()
    assert mail["subject"].startswith(f"STOP WORK: {name} ({name})")
    assert call(rig.manager, "POST", f"{rig.site}/isolations/{ids[-1]}/close")["status"] == "closed"
    log = rig.log()
    assert history(log, ids[-1]) == ["unproved", "dead", "live", "closed"]
    assert [line["points"].split("\n") for line in log if line["points"]] == [points] * (BATCH + 4)

    # The last test and the dead row have the same time, and rest on all 50 readings and a test.
    dead_at = next(at for at, line in enumerate(log) if line["result"] == "dead")
    moment = time_of(log[dead_at])
    assert rig.log((moment, moment + timedelta(microseconds=1))) == log[dead_at - 52 : dead_at + 1]
    assert rig.log((time_of(log[0]), moment)) == log[:dead_at]


with two_copies() as (admin, pool):
    the_largest_reading_is_mailed_once(Rig(admin, "\u00e9" * 200))
    the_largest_failed_test_is_mailed(Rig(admin, "\U0001f50b" * 200), "\U0001f50b" * 200)
    the_longest_voltages_are_logged_once(Rig(admin, "digits"))
    the_deepest_list_is_not_a_voltage(Rig(admin, "lists"))
    one_test_accepts_a_backlog(Rig(admin, "backlog"), pool)
    one_failed_test_spoils_a_backlog(Rig(admin, "spoiled"), pool)
    the_largest_isolations_are_listed_logged_and_mailed(Rig(admin, "\U0001f3ed" * 200))
