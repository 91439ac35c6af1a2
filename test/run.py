#!/usr/bin/env python3
# Races two copies of the built server on one database, with a real mail relay. It's given the
# program's path in PROGRAM, free ports from PORT, and an empty database in DATABASE_URL.
import csv
import email
import email.policy
import http.client
import io
import json
import os
import socket
import socketserver
import subprocess
import threading
import time
import uuid
from concurrent.futures import ThreadPoolExecutor
from copy import copy as clone
from datetime import datetime, timedelta, timezone
from urllib.parse import urlencode

FIRST_PORT = int(os.environ["PORT"])
PORTS, RELAY_PORT = [FIRST_PORT, FIRST_PORT + 1], FIRST_PORT + 2
PASSWORD = "a long password for tests"
BACKLOG = 2000
BATCH = 500  # The server reads a log in batches of this many entries.
mails = []


class Relay(socketserver.StreamRequestHandler):
    def handle(self):
        self.wfile.write(b"220 relay\r\n")
        for line in self.rfile:
            if line.startswith(b"QUIT"):
                return
            if line.startswith(b"DATA"):
                self.wfile.write(b"354 go on\r\n")
                mails.append(b"".join(iter(self.rfile.readline, b".\r\n")).decode())
            self.wfile.write(b"250 ok\r\n")


def wait_until(condition):
    deadline = time.monotonic() + 60
    while not condition():
        assert time.monotonic() < deadline, "it didn't happen in time"
        time.sleep(0.05)


def is_listening(port):
    with socket.socket() as probe:
        return probe.connect_ex(("127.0.0.1", port)) == 0


def start(port, admin="admin"):
    settings = {
        "PORT": str(port),
        "ADMIN_EMAIL": f"{admin}@example.com",
        "ADMIN_PASSWORD": PASSWORD,
        "SMTP": f"127.0.0.1:{RELAY_PORT}",
        "MAIL_FROM": "log@example.com",
    }
    with open(f"server-{port}.log", "w") as log:
        return subprocess.Popen([os.environ["PROGRAM"]], env={**os.environ, **settings}, stderr=log)


def send(token, method, path, body=None, copy=0, key=None):
    """Returns the status and the text of a reply."""
    headers = {"Content-Type": "application/json", "Idempotency-Key": key or str(uuid.uuid4())}
    if token:
        headers["Authorization"] = f"Bearer {token}"
    connection = http.client.HTTPConnection("127.0.0.1", PORTS[copy % 2], timeout=60)
    connection.request(method, path, body, headers)
    response = connection.getresponse()
    text = response.read().decode("utf-8-sig")
    connection.close()
    return response.status, text


def call(token, method, path, body=None, **how):
    """Returns the body of a reply, which has to be a success."""
    status, text = send(token, method, path, None if body is None else json.dumps(body), **how)
    assert status < 300, (method, path, status, text)
    return text if "/log.csv" in path else json.loads(text)


def log_in(name):
    return call(None, "POST", "/login", {"email": f"{name}@example.com", "password": PASSWORD})


class Rig:
    """A new site, with one source and one meter."""

    def __init__(self, manager, name):
        self.manager = manager
        settings = {"name": name, "supervisor_email": "sue@example.com", "window_minutes": 1440}
        self.site = "/sites/" + call(manager, "POST", "/sites", settings)["id"]
        source = {"name": name, "nominal_volts": 230, "tolerance_volts": 23}
        self.source_id = call(manager, "POST", f"{self.site}/sources", source)["id"]
        self.key = self.new_key(name)

    def new_key(self, name):
        meter_id = call(self.manager, "POST", f"{self.site}/meters", {"name": name})["id"]
        key_path = f"{self.site}/meters/{meter_id}/key"
        return call(self.manager, "POST", key_path, {"password": PASSWORD})["key"]

    def with_new_meter(self, name):
        other = clone(self)
        other.key = self.new_key(name)
        return other

    def prove(self, volts=231.5, **how):
        test = {"source_id": self.source_id, "measured_volts": volts}
        return call(self.key, "POST", f"{self.site}/proving-tests", test, **how)

    def isolate(self, points, circuit="Feeder 4", permit="PTW-118"):
        isolation = {"circuit": circuit, "permit": permit, "points": points, "minutes": 1440}
        return call(self.manager, "POST", f"{self.site}/isolations", isolation)["id"]

    def read(self, volts=0.2, conductor="L1", isolation_id=None, **how):
        reading = {"conductor": conductor, "measured_volts": volts, "isolation_id": isolation_id}
        return call(self.key, "POST", f"{self.site}/readings", reading, **how)

    def log(self, period=()):
        query = urlencode({end: at.isoformat() for end, at in zip(["from", "to"], period)})
        path = f"{self.site}/log.csv?{query}".rstrip("?")
        return list(csv.DictReader(io.StringIO(call(self.manager, "GET", path))))


def time_of(line):
    return datetime.fromisoformat(line["taken_at"].replace("Z", "+00:00"))


def check_period(log, period, before):
    """`before` is the whole log, from before the period was downloaded."""
    ids = [int(line["id"]) for line in log]
    assert ids == sorted(set(ids))
    assert {int(line["id"]) for line in before if period[0] <= time_of(line) < period[1]} <= set(ids)
    named = {line[side] for line in log for side in ["test_before_id", "test_after_id"]}
    assert {int(i) for i in named if i} <= set(ids)


def each_reading_gets_the_tests_beside_it(rig, pool):
    rig.prove()
    list(pool.map(lambda i: (rig.prove if i % 5 == 0 else rig.read)(copy=i), range(300)))
    rig.prove()
    log = rig.log()
    assert len(log) == 302
    tests = [int(line["id"]) for line in log if line["kind"] == "proving_test"]
    for line in log:
        if line["kind"] == "reading":
            assert line["result"] == "accepted", line
            assert int(line["test_before_id"]) == max(i for i in tests if i < int(line["id"])), line
            assert int(line["test_after_id"]) == min(i for i in tests if i > int(line["id"])), line


def twins_are_recorded_once(rig, pool):
    assert len(set(pool.map(lambda i: rig.prove(copy=i, key="twin")["id"], range(8)))) == 1
    assert len(rig.log()) == 1


def one_test_accepts_a_backlog(rig, pool):
    rig.prove()
    list(pool.map(lambda i: rig.read(copy=i), range(BACKLOG)))
    rig.prove()
    assert [line["result"] for line in rig.log()] == ["passed"] + ["accepted"] * BACKLOG + ["passed"]


def downloads_hold_together_while_meters_post(first, pool):
    def bracket_readings(rig):
        for i in range(300):
            rig.prove(copy=i)
            rig.read(copy=i + 1)

    rigs = [first] + [first.with_new_meter(f"M-{n}") for n in range(3)]
    posting = [pool.submit(bracket_readings, rig) for rig in rigs]
    logs = []
    while not all(meter.done() for meter in posting):
        logs.append([(line["id"], line["test_before_id"], line["test_after_id"]) for line in first.log()])
    for meter in posting:
        meter.result()

    final = first.log()
    assert len(final) == 2400 and any(BATCH < len(log) < len(final) for log in logs)
    for log in logs:
        ids = {entry[0] for entry in log}
        assert len(ids) == len(log)
        assert not {named for entry in log for named in entry[1:] if named} - ids
        for meter in {line["meter"] for line in final}:
            is_there = [line["id"] in ids for line in final if line["meter"] == meter]
            assert is_there == sorted(is_there, reverse=True), f"{meter}'s entries have a hole"


def the_largest_reading_is_mailed_once(rig):
    longest = "\U0001f50c" * 200
    assert rig.read(-2_000_000, longest)["reason"] == "voltage_present"
    wait_until(lambda: rig.log()[0]["supervisor_told_at"])
    assert rig.log()[0]["conductor"] == longest
    assert len(mails) == 1 and "sue@example.com" in mails[0], mails


def the_longest_voltages_are_logged_once(rig):
    for route, start, logged in [
        ("proving-tests", f'{{"source_id":{rig.source_id},"measured_volts":253.', "253.001"),
        ("readings", '{"conductor":"L1","measured_volts":3.', "3.001"),
    ]:
        key = str(uuid.uuid4())
        for size, status in [(65_537, 413), (65_536, 201), (65_535, 201)]:
            body = start.ljust(size - 2, "0") + "1}"
            assert send(rig.key, "POST", f"{rig.site}/{route}", body, copy=size, key=key)[0] == status
        assert [line["result"] for line in rig.log() if line["measured_volts"] == logged] == ["failed"]
    wait_until_told(rig)


def the_deepest_list_is_not_a_voltage(rig):
    for route, start in [
        ("proving-tests", f'{{"source_id":{rig.source_id},"measured_volts":'),
        ("readings", '{"conductor":"L1","measured_volts":'),
    ]:
        depth = (65_535 - len(start)) // 2
        status, text = send(rig.key, "POST", f"{rig.site}/{route}", start + "[" * depth + "]" * depth + "}")
        assert (status, json.loads(text)["error"]) == (400, "measured_volts: must be a number"), text
    assert rig.log() == []


def wait_until_told(rig):
    readings = lambda: [line for line in rig.log() if line["kind"] == "reading"]
    wait_until(lambda: all(line["supervisor_told_at"] for line in readings() if line["reason"]))


def the_largest_failed_test_is_mailed(rig, source):
    mails.clear()
    rig.prove(-2_000_000)
    assert rig.read(conductor="\U0001f50c" * 200)["reason"] == "test_failed_before"
    wait_until_told(rig)
    [mail] = mails
    text = email.message_from_string(mail, policy=email.policy.default).get_content()
    assert f"-2000000.000 V on this live source: {source}" in text, text
    assert {(line["site_id"], line["site"]) for line in rig.log()} == {(rig.site.split("/")[2], source)}


def racing_failures_spoil_just_the_readings_beside_them(rig, pool):
    def post(i):
        if i % 3:
            return rig.read(copy=i)
        return rig.prove(0 if i % 9 == 0 else 230, copy=i)

    mails.clear()
    rig.prove()
    list(pool.map(post, range(300)))
    rig.prove()
    wait_until_told(rig)
    log = rig.log()
    assert len(log) == 302
    for at, line in enumerate(log):
        if line["kind"] == "reading":
            before = [other for other in log[:at] if other["kind"] == "proving_test"][-1]
            after = [other for other in log[at:] if other["kind"] == "proving_test"][0]
            if before["result"] == "failed":
                expected = ("failed", "test_failed_before", "")
            elif after["result"] == "failed":
                expected = ("failed", "test_failed_after", after["id"])
            else:
                expected = ("accepted", "", after["id"])
            assert (line["result"], line["reason"], line["test_after_id"]) == expected, line
            assert line["test_before_id"] == before["id"], line
    assert len(mails) == sum(1 for line in log if line["reason"]) > 0


def one_failed_test_spoils_a_backlog(rig, pool):
    mails.clear()
    rig.prove()
    list(pool.map(lambda i: rig.read(copy=i), range(BACKLOG)))
    rig.prove(0)
    assert [line["reason"] for line in rig.log()] == [""] + ["test_failed_after"] * BACKLOG + [""]
    wait_until_told(rig)
    assert len(mails) == BACKLOG


def subject_of(mail):
    return email.message_from_string(mail, policy=email.policy.default)["subject"]


def history(log, isolation_id):
    rows = [line for line in log if line["kind"] == "isolation"]
    return [line["result"] for line in rows if line["isolation_id"] == str(isolation_id)]


def a_voltage_that_races_the_last_passes_stops_work_if_it_was_dead(a, pool):
    mails.clear()
    b, c = a.with_new_meter("B"), a.with_new_meter("C")
    ids = [a.isolate(["L1", "L2"], permit=f"<{n}>") for n in range(40)]
    a.prove()
    b.prove()
    for n, isolation_id in enumerate(ids):
        a.read(0.2, "L1", isolation_id)
        b.read(0.2, "L2", isolation_id)
        posts = [pool.submit(a.prove, copy=0), pool.submit(b.prove, copy=1)]
        time.sleep(n / 4000)
        posts.append(pool.submit(c.read, 230, "L1", isolation_id, copy=n))
        for post in posts:
            post.result()

    wait_until_told(a)
    log, stops = a.log(), [subject_of(mail) for mail in mails if subject_of(mail).startswith("STOP WORK")]
    assert len(mails) == len(ids)
    for n, isolation_id in enumerate(ids):
        stops_work = any(f"<{n}>" in subject for subject in stops)
        assert history(log, isolation_id) == ["unproved"] + ["dead"] * stops_work + ["live"]


def replay_isolation(log, isolation_id, points):
    """Returns the statuses that a file's readings and tests give it, in order."""
    latest, statuses = {}, ["unproved"]
    for line in log:
        if line["kind"] == "reading" and line["isolation_id"] == str(isolation_id):
            latest[line["conductor"]] = line
        seconds = [latest.get(point, {}).get("test_after_id") for point in points]
        status = "dead" if all(i and int(i) <= int(line["id"]) for i in seconds) else "unproved"
        if status != statuses[-1]:
            statuses.append(status)
    return statuses


def dead_rows_have_their_readings_while_meters_race(first, pool):
    def prove_points(n):
        for i in range(200):
            rigs[n].read(0.2, points[n % 2], ids[i % 2], copy=i)
            rigs[n].read(0.2, points[n // 2], ids[1 - i % 2], copy=i)
            rigs[n].prove(copy=i + 1)

    points = ["L1", "L2"]
    ids = [first.isolate(points), first.isolate(points)]
    rigs = [first] + [first.with_new_meter(f"M-{n}") for n in range(3)]
    for rig in rigs:
        rig.prove()
    posting = [pool.submit(prove_points, n) for n in range(4)]
    logs = []
    while not all(meter.done() for meter in posting):
        whole = first.log()
        now = datetime.now(timezone.utc)
        period = (now - timedelta(milliseconds=30), now + timedelta(milliseconds=len(logs) % 20))
        logs += [whole, first.log(period)]
        check_period(logs[-1], period, whole)
    for meter in posting:
        meter.result()

    final = first.log()
    for isolation_id in ids:
        assert history(final, isolation_id) == replay_isolation(final, isolation_id, points)
    for log in logs + [final]:
        latest = {}
        for line in log:
            if line["kind"] == "reading":
                latest[line["isolation_id"], line["conductor"]] = line["result"]
            elif line["result"] == "dead":
                assert all(latest[line["isolation_id"], point] == "accepted" for point in points), line


def the_largest_isolations_are_listed_logged_and_mailed(rig):
    mails.clear()
    points = [chr(0x1F600 + n) * 200 for n in range(50)]
    name = "\U0001f50c" * 200
    ids = [rig.isolate(points, name, name) for _ in range(BATCH + 1)]
    rig.prove()
    for point in points:
        rig.read(0.2, point, ids[-1])
    rig.prove()
    page = call(rig.key, "GET", f"{rig.site}/isolations")["items"]
    assert [shown["status"] for shown in page] == ["dead"] + ["unproved"] * 99
    assert [point["conductor"] for point in page[0]["points"]] == points

    rig.read(-2_000_000, points[0], ids[-1])
    wait_until(lambda: mails)
    assert subject_of(mails[0]).startswith(f"STOP WORK: {name} ({name})")
    assert call(rig.manager, "POST", f"{rig.site}/isolations/{ids[-1]}/close")["status"] == "closed"
    log = rig.log()
    assert history(log, ids[-1]) == ["unproved", "dead", "live", "closed"]
    assert [line["points"].split("\n") for line in log if line["points"]] == [points] * (BATCH + 4)

    # The last test and the dead row have the same time, and rest on all 50 readings and a test.
    dead_at = next(at for at, line in enumerate(log) if line["result"] == "dead")
    moment = time_of(log[dead_at])
    assert rig.log((moment, moment + timedelta(microseconds=1))) == log[dead_at - 52 : dead_at + 1]
    assert rig.log((time_of(log[0]), moment)) == log[:dead_at]


def admins_who_are_added_together_do_not_tie(pool):
    for copy, name in enumerate(["bo", "cy"]):
        servers[copy].kill()
        servers[copy].wait()
        servers[copy] = start(PORTS[copy], name)
    wait_until(lambda: all(map(is_listening, PORTS)))
    admins = [log_in("bo"), log_in("cy")]

    def disable_the_other(n):
        return send(admins[n]["token"], "POST", f"/accounts/{admins[1 - n]['id']}/disable", copy=n)[0]

    # The loser gets 401 if they've already been disabled.
    assert sorted(pool.map(disable_the_other, range(2))) in ([204, 401], [204, 403])


socketserver.ThreadingTCPServer.allow_reuse_address = True
socketserver.ThreadingTCPServer.daemon_threads = True
relay = socketserver.ThreadingTCPServer(("127.0.0.1", RELAY_PORT), Relay)
threading.Thread(target=relay.serve_forever, daemon=True).start()
servers = [start(port) for port in PORTS]
try:
    wait_until(lambda: all(map(is_listening, PORTS)))
    admin = log_in("admin")["token"]
    with ThreadPoolExecutor(8) as pool:
        each_reading_gets_the_tests_beside_it(Rig(admin, "race"), pool)
        twins_are_recorded_once(Rig(admin, "twins"), pool)
        one_test_accepts_a_backlog(Rig(admin, "backlog"), pool)
        downloads_hold_together_while_meters_post(Rig(admin, "audit"), pool)
        the_largest_reading_is_mailed_once(Rig(admin, "\u00e9" * 200))
        the_largest_failed_test_is_mailed(Rig(admin, "\U0001f50b" * 200), "\U0001f50b" * 200)
        the_longest_voltages_are_logged_once(Rig(admin, "digits"))
        the_deepest_list_is_not_a_voltage(Rig(admin, "lists"))
        racing_failures_spoil_just_the_readings_beside_them(Rig(admin, "faulty"), pool)
        one_failed_test_spoils_a_backlog(Rig(admin, "spoiled"), pool)
        a_voltage_that_races_the_last_passes_stops_work_if_it_was_dead(Rig(admin, "stop"), pool)
        dead_rows_have_their_readings_while_meters_race(Rig(admin, "shared"), pool)
        the_largest_isolations_are_listed_logged_and_mailed(Rig(admin, "\U0001f3ed" * 200))
        admins_who_are_added_together_do_not_tie(pool)
finally:
    for server in servers:
        server.kill()
        server.wait()
