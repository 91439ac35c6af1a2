# How the scripts start the built server, call it and read its mail. They need an empty database in
# DATABASE_URL. `stet test --scripts` gives each its own, with the program in PROGRAM and free ports
# from PORT.
import csv
import email
import email.policy
import http.client
import io
import json
import os
import socket
import socketserver
import subprocess
import threading
import time
import uuid
from concurrent.futures import ThreadPoolExecutor
from contextlib import closing, contextmanager
from copy import copy as clone
from datetime import datetime
from urllib.parse import urlencode

PASSWORD = "a long password for tests"
BATCH = 500  # The server reads a log in batches of this many entries.
mails = []  # what the relay has been sent since the last `take_mails`
ports = []  # of the copies that are running


def wait_until(condition):
    deadline = time.monotonic() + 60
    while not condition():
        assert time.monotonic() < deadline, "it didn't happen in time"
        time.sleep(0.05)


# ## The server


class Relay(socketserver.StreamRequestHandler):
    def handle(self):
        self.wfile.write(b"220 relay\r\n")
        for line in self.rfile:
            if line.startswith(b"QUIT"):
                return
            if line.startswith(b"DATA"):
                self.wfile.write(b"354 go on\r\n")
                mails.append(b"".join(iter(self.rfile.readline, b".\r\n")).decode())
            self.wfile.write(b"250 ok\r\n")


class RelayServer(socketserver.ThreadingTCPServer):
    daemon_threads = True


def free_port():
    with socket.socket() as probe:
        probe.bind(("127.0.0.1", 0))
        return probe.getsockname()[1]


def is_listening(port):
    with socket.socket() as probe:
        return probe.connect_ex(("127.0.0.1", port)) == 0


def start(program, port, admin, relay_port):
    settings = {
        "PORT": str(port),
        "ADMIN_EMAIL": f"{admin}@example.com",
        "ADMIN_PASSWORD": PASSWORD,
        "SMTP": f"127.0.0.1:{relay_port}",
        "MAIL_FROM": "log@example.com",
    }
    with open(f"server-{port}.log", "a") as log:
        return subprocess.Popen([program], env={**os.environ, **settings}, stdout=log, stderr=log)


@contextmanager
def serving(program, admins=("admin",)):
    """Runs a copy of the server for each admin's name, and a mail relay."""
    first_port = int(os.environ.get("PORT") or free_port())
    ports[:] = range(first_port, first_port + len(admins))
    with RelayServer(("127.0.0.1", 0), Relay) as relay:
        threading.Thread(target=relay.serve_forever, daemon=True).start()
        relay_port = relay.server_address[1]
        servers = [start(program, port, admin, relay_port) for port, admin in zip(ports, admins)]
        try:
            wait_until(lambda: all(map(is_listening, ports)))
            yield
        finally:
            for server in servers:
                server.kill()
                server.wait()
            relay.shutdown()


@contextmanager
def two_copies(admins=("admin", "admin")):
    """Yields the first admin's token, and a pool of threads to call the copies from."""
    with serving(os.environ["PROGRAM"], admins), ThreadPoolExecutor(8) as pool:
        yield log_in(admins[0])["token"], pool
    assert not mails, "no check expected this mail"


# ## Calls


@contextmanager
def request(token, method, path, body=None, copy=0, key=None):
    """Yields a reply whose body hasn't been read. `copy` may be any number, and picks a server."""
    headers = {"Content-Type": "application/json", "Idempotency-Key": key or str(uuid.uuid4())}
    if token:
        headers["Authorization"] = f"Bearer {token}"
    port = ports[copy % len(ports)]
    with closing(http.client.HTTPConnection("127.0.0.1", port, timeout=60)) as connection:
        connection.request(method, path, body, headers)
        yield connection.getresponse()


def send(token, method, path, body=None, **how):
    """Returns the status and the text of a reply."""
    with request(token, method, path, body, **how) as response:
        return response.status, response.read().decode("utf-8-sig")


def call(token, method, path, body=None, **how):
    """Returns the body of a reply, which has to be a success."""
    status, text = send(token, method, path, None if body is None else json.dumps(body), **how)
    assert status < 300, (method, path, status, text)
    return text if "/log.csv" in path else json.loads(text)


def log_in(name):
    return call(None, "POST", "/login", {"email": f"{name}@example.com", "password": PASSWORD})


class Rig:
    """A new site, with one source and one meter."""

    def __init__(self, manager, name):
        self.manager = manager
        settings = {"name": name, "supervisor_email": "sue@example.com", "window_minutes": 1440}
        self.site = "/sites/" + call(manager, "POST", "/sites", settings)["id"]
        source = {"name": name, "nominal_volts": 230, "tolerance_volts": 23}
        self.source_id = call(manager, "POST", f"{self.site}/sources", source)["id"]
        self.key = self.new_key(name)

    def new_key(self, name):
        meter_id = call(self.manager, "POST", f"{self.site}/meters", {"name": name})["id"]
        key_path = f"{self.site}/meters/{meter_id}/key"
        return call(self.manager, "POST", key_path, {"password": PASSWORD})["key"]

    def with_new_meter(self, name):
        other = clone(self)
        other.key = self.new_key(name)
        return other

    def prove(self, volts=231.5, **how):
        test = {"source_id": self.source_id, "measured_volts": volts}
        return call(self.key, "POST", f"{self.site}/proving-tests", test, **how)

    def isolate(self, points, circuit="Feeder 4", permit="PTW-118"):
        isolation = {"circuit": circuit, "permit": permit, "points": points, "minutes": 1440}
        return call(self.manager, "POST", f"{self.site}/isolations", isolation)["id"]

    def read(self, volts=0.2, conductor="L1", isolation_id=None, **how):
        reading = {"conductor": conductor, "measured_volts": volts, "isolation_id": isolation_id}
        return call(self.key, "POST", f"{self.site}/readings", reading, **how)

    def log(self, period=()):
        query = urlencode({end: at.isoformat() for end, at in zip(["from", "to"], period)})
        path = f"{self.site}/log.csv?{query}".rstrip("?")
        return list(csv.DictReader(io.StringIO(call(self.manager, "GET", path))))


# ## The log and the mail


def time_of(line):
    return datetime.fromisoformat(line["taken_at"].replace("Z", "+00:00"))


def history(log, isolation_id):
    rows = [line for line in log if line["kind"] == "isolation"]
    return [line["result"] for line in rows if line["isolation_id"] == str(isolation_id)]


def wait_until_told(rig):
    readings = lambda: [line for line in rig.log() if line["kind"] == "reading"]
    wait_until(lambda: all(line["supervisor_told_at"] for line in readings() if line["reason"]))


def take_mails():
    """Returns the mail that has come since the last call."""
    taken = [mails.pop(0) for _ in range(len(mails))]
    return [email.message_from_string(mail, policy=email.policy.default) for mail in taken]
