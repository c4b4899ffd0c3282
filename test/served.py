"""Starts the built program for a script, and calls it."""
import contextlib
import http.client
import json
import os
import secrets
import subprocess
import time

PORT = int(os.environ["PORT"])
ADMIN_TOKEN = secrets.token_hex(16)


class Caller:
    def __init__(self, token, port=PORT, key=None):
        self.token, self.port, self.key = token, port, key

    def at(self, port):
        return Caller(self.token, port)

    def with_key(self, key):
        return Caller(self.token, self.port, key)

    def send(self, method, path, body=None):
        """Returns the reply's status and its JSON."""
        headers = {"authorization": f"Bearer {self.token}", "content-type": "application/json"}
        if self.key:
            headers["idempotency-key"] = self.key
        with contextlib.closing(http.client.HTTPConnection("127.0.0.1", self.port, timeout=120)) as link:
            link.request(method, path, None if body is None else json.dumps(body), headers)
            reply = link.getresponse()
            return reply.status, json.loads(reply.read() or "null")

    def succeed(self, method, path, body=None):
        status, reply = self.send(method, path, body)
        assert 200 <= status < 300, (method, path[:80], status, reply)
        return reply

    def get(self, path):
        return self.succeed("GET", path)

    def post(self, path, **fields):
        return self.succeed("POST", path, fields or None)

    def add(self, path, **fields):
        return self.post(path, **fields)["id"]


admin = Caller(ADMIN_TOKEN)


def add_account(role, owner_id=1):
    account = admin.add("/accounts", name=role, role=role, owner_id=owner_id)
    return Caller(admin.post(f"/accounts/{account}/token")["token"])


@contextlib.contextmanager
def server(port=PORT):
    settings = {**os.environ, "PORT": str(port), "ADMIN_TOKEN": ADMIN_TOKEN}
    process = subprocess.Popen([os.environ["PROGRAM"]], env=settings)
    try:
        wait_until_up(process, port)
        yield process
    finally:
        process.terminate()
        process.wait()


def wait_until_up(process, port):
    deadline = time.monotonic() + 60
    while True:
        assert process.poll() is None and time.monotonic() < deadline, "the server didn't start"
        with contextlib.suppress(ConnectionError):
            if admin.at(port).send("GET", "/owners")[0] == 200:
                return
        time.sleep(0.1)


@contextlib.contextmanager
def timed(what):
    began = time.monotonic()
    yield
    print(f"{time.monotonic() - began:5.1f} s  {what}", flush=True)


def psql(statements):
    subprocess.run(["psql", "-q", "-v", "ON_ERROR_STOP=1", "-c", statements, os.environ["DATABASE_URL"]], check=True)


def full_plates(plates, patterns):
    """Returns the report of unmounting these patterns, which fill each of the plates in turn."""
    positions = len(patterns) // len(plates)
    return [
        dict(pattern_id=pattern, plate_id=plates[n // positions], position=1 + n % positions)
        for n, pattern in enumerate(patterns)
    ]
