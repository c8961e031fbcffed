"""What the scripts share, to run the built server and call it."""
import contextlib
import json
import os
import subprocess
import time
import urllib.error
import urllib.request

TOKEN = "a-token-for-this-script-only"


@contextlib.contextmanager
def serving():
    server = subprocess.Popen([os.environ["PROGRAM"]], env={**os.environ, "ADMIN_TOKEN": TOKEN})
    try:
        wait_until_up()
        yield
    finally:
        server.terminate()
        server.wait()


def insert(rows):
    subprocess.run(
        ["psql", "-qX1", "-v", "ON_ERROR_STOP=1", os.environ["DATABASE_URL"]],
        input=rows, text=True, check=True,
    )


def insert_unchecked(rows):
    """For plants where checking the rules on each row would take minutes."""
    def triggers(verb):
        tables = ["lot", "batch", "movement", "shipment"]
        return "".join(f"alter table {table} {verb} trigger user;" for table in tables)

    insert(f"{triggers('disable')} {rows}; {triggers('enable')}")


def call(path, body=None, token=TOKEN):
    request = urllib.request.Request(
        os.environ["URL"] + path,
        data=None if body is None else json.dumps(body).encode(),
        headers={"authorization": f"Bearer {token}", "content-type": "application/json"},
    )
    began = time.monotonic()
    with urllib.request.urlopen(request, timeout=150) as reply:
        content = reply.read()
    print(f"{time.monotonic() - began:6.2f} s {len(content):>10} bytes  {path}")
    return json.loads(content) if content else None


def wait_until_up():
    for _ in range(600):
        try:
            return urllib.request.urlopen(os.environ["URL"] + "/healthz").close()
        except OSError:
            time.sleep(0.1)
    raise SystemExit("the server didn't start")


def add_operator():
    account = call("/accounts", {"name": "Ana", "role": "operator"})["id"]
    return call(f"/accounts/{account}/token", {})["token"]


def enter(at, movement, operator):
    return call("/movements", {"at": at, **movement}, operator)["id"]


def take_back(id, operator):
    try:
        call(f"/movements/{id}/void", {"reason": "Typo"}, operator)
        return 204
    except urllib.error.HTTPError as refusal:
        return refusal.code
