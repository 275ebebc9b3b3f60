"""What the scripts share: starting two copies of the built server, and calling them."""
import contextlib
import http.client
import json
import os
import subprocess
import time
import urllib.request

ADMIN_TOKEN = "the-admin-token-for-this-script"
SEED = "🎲" * 200
PORTS = [int(os.environ["PORT"]), int(os.environ["PORT"]) + 1]
MAX_LOG_SIZE, MAX_SAMPLE_SIZE = 2**53 - 1, 100_000
HEADER = "position (from zero),intact,checked by,notes\r\n"


def send(token, path, body=None, port=PORTS[0]):
    """A body that's already text is sent as CSV."""
    content_type = "text/csv" if isinstance(body, str) else "application/json"
    text = json.dumps(body) if isinstance(body, dict) else body
    request = urllib.request.Request(
        f"http://127.0.0.1:{port}{path}",
        data=None if text is None else text.encode(),
        headers={"authorization": f"Bearer {token}", "content-type": content_type},
    )
    with urllib.request.urlopen(request, timeout=60) as reply:
        return reply.read().decode("utf-8-sig")


def call(*args, **options):
    return json.loads(send(*args, **options))


def status_of(token, path, headers, body=None):
    """Posts with headers that urllib wouldn't send as they are."""
    connection = http.client.HTTPConnection("127.0.0.1", PORTS[0], timeout=60)
    connection.request("POST", path, body, {"authorization": f"Bearer {token}", **headers})
    return connection.getresponse().status


def wait_until(is_done):
    deadline = time.monotonic() + 90
    while not is_done():
        assert time.monotonic() < deadline, "timed out"
        time.sleep(0.1)


def is_up(port):
    try:
        send(ADMIN_TOKEN, "/healthz", port=port)
    except OSError:
        return False
    return True


@contextlib.contextmanager
def two_servers():
    """Starts both copies, and gives a keeper's token and an auditor's."""
    servers = [
        subprocess.Popen(
            [os.environ["PROGRAM"]], env={**os.environ, "PORT": str(port), "ADMIN_TOKEN": ADMIN_TOKEN}
        )
        for port in PORTS
    ]
    try:
        wait_until(lambda: all(is_up(port) for port in PORTS))
        yield add_account("keeper"), add_account("auditor")
    finally:
        for server in servers:
            server.terminate()
        for server in servers:
            server.wait()


def add_account(role):
    added = call(ADMIN_TOKEN, "/accounts", {"name": role, "role": role})
    return call(ADMIN_TOKEN, f"/accounts/{added['id']}/token", {})["token"]


def add_log(keeper, size):
    """Returns the new log's id."""
    return call(keeper, "/logs", {"name": f"log of {size}", "size": size})["id"]


def add_sample(auditor, log_id, size=MAX_SAMPLE_SIZE):
    """Registers an audit of the log, and returns the path of its first sample."""
    plan = {"log_id": log_id, "seed": SEED, "sample_size": size, "tampered": 1}
    audit = f"/audits/{call(auditor, '/audits', {**plan, 'period_seconds': 86_400})['id']}"
    wait_until(lambda: call(auditor, audit)["runs"])
    return f"{audit}/samples/1"


def filled_in(positions, intact, notes):
    return HEADER + "".join(f"'{position},{intact},Ann,{notes}\r\n" for position in positions)


def upload(auditor, sample, file, port=PORTS[0]):
    reply = call(auditor, f"{sample}/findings", file, port=port)
    return reply["recorded"], reply["checked"], reply["not_intact"], reply["outcome"]
