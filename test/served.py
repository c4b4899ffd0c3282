"""Starts the built program for a script, fills its register, and calls it."""
import contextlib
import http.client
import json
import os
import secrets
import subprocess
import time

PORT = int(os.environ["PORT"])
ADMIN_TOKEN = secrets.token_hex(16)
POSITIONS = 100  # the most that a plate has


class Caller:
    def __init__(self, token, port=PORT, key=None):
        self.token, self.port, self.key = token, port, key

    def at(self, port):
        return Caller(self.token, port)

    def with_key(self, key):
        return Caller(self.token, self.port, key)

    def send(self, method, path, body=None):
        """Returns the reply's status and its JSON."""
        headers = {"authorization": f"Bearer {self.token}", "content-type": "application/json"}
        if self.key:
            headers["idempotency-key"] = self.key
        with contextlib.closing(http.client.HTTPConnection("127.0.0.1", self.port, timeout=120)) as link:
            link.request(method, path, None if body is None else json.dumps(body), headers)
            reply = link.getresponse()
            return reply.status, json.loads(reply.read() or "null")

    def succeed(self, method, path, body=None):
        status, reply = self.send(method, path, body)
        assert 200 <= status < 300, (method, path[:80], status, reply)
        return reply

    def get(self, path):
        return self.succeed("GET", path)

    def post(self, path, **fields):
        return self.succeed("POST", path, fields or None)

    def add(self, path, **fields):
        return self.post(path, **fields)["id"]


admin = Caller(ADMIN_TOKEN)


def add_account(role, owner_id=1):
    account = admin.add("/accounts", name=role, role=role, owner_id=owner_id)
    return Caller(admin.post(f"/accounts/{account}/token")["token"])


@contextlib.contextmanager
def server(port=PORT):
    settings = {**os.environ, "PORT": str(port), "ADMIN_TOKEN": ADMIN_TOKEN}
    process = subprocess.Popen([os.environ["PROGRAM"]], env=settings)
    try:
        wait_until_up(process, port)
        yield process
    finally:
        process.terminate()
        process.wait()


def wait_until_up(process, port):
    deadline = time.monotonic() + 60
    while True:
        assert process.poll() is None and time.monotonic() < deadline, "the server didn't start"
        with contextlib.suppress(ConnectionError):
            if admin.at(port).send("GET", "/owners")[0] == 200:
                return
        time.sleep(0.1)


@contextlib.contextmanager
def timed(what):
    began = time.monotonic()
    yield
    print(f"{time.monotonic() - began:5.1f} s  {what}", flush=True)


def psql(statements):
    subprocess.run(["psql", "-q", "-v", "ON_ERROR_STOP=1", "-c", statements, os.environ["DATABASE_URL"]], check=True)


def fill_plates(plates, plate_owner, pattern_owner):
    """Adds the register's first tools: the plates, and then patterns that fill each in turn.

    Over HTTP, that would take minutes. The tags are the longest, in letters that take four bytes each.
    """
    patterns = plates * POSITIONS
    psql(f"""
        insert into tool (owner_id, kind, tag, name, positions, is_loose)
          select {plate_owner}, 'plate', lpad(n::text, 50, '𑀧'), 'Plate', {POSITIONS}, false
          from generate_series(1, {plates}) n;
        insert into tool (owner_id, kind, tag, name, is_loose)
          select {pattern_owner}, 'pattern', lpad(n::text, 50, '𑀲'), 'Pattern', false
          from generate_series(1, {patterns}) n;
        insert into mount
          select {plates} + 1 + n, 1 + n / {POSITIONS}, 1 + n % {POSITIONS}
          from generate_series(0, {patterns - 1}) n;
        analyze tool, mount""")


def fill_products(products, customer, set_tools, on_order=False):
    """Adds the register's first products, with the longest names. Each has one set, whose id is its own.

    `set_tools` is a query for the sets' rows, as a set's id and a tool's.
    """
    psql(f"""
        insert into product (customer_id, name)
          select {customer}, lpad(n::text, 200, '𑀠') from generate_series(1, {products}) n;
        insert into tooling_set (product_id) select id from product order by id;
        insert into set_tool {set_tools};
        insert into casting_order (product_id, reference) select id, 'PO' from product where {on_order};
        analyze product, tooling_set, set_tool, casting_order""")


def full_plates(plates, patterns):
    """Returns the report of unmounting these patterns, which fill each of the plates in turn."""
    return [
        dict(pattern_id=pattern, plate_id=plates[n // POSITIONS], position=1 + n % POSITIONS)
        for n, pattern in enumerate(patterns)
    ]
