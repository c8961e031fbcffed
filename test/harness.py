"""What the scripts share, to run the built server and call it."""
import contextlib
import json
import os
import subprocess
import time
import urllib.error
import urllib.request

TOKEN = "a-token-for-this-script-only"


@contextlib.contextmanager
def serving():
    server = subprocess.Popen([os.environ["PROGRAM"]], env={**os.environ, "ADMIN_TOKEN": TOKEN})
    try:
        wait_until_up()
        yield
    finally:
        server.terminate()
        server.wait()


def insert(rows):
    subprocess.run(
        ["psql", "-qX1", "-v", "ON_ERROR_STOP=1", os.environ["DATABASE_URL"]],
        input=rows, text=True, check=True,
    )


def insert_unchecked(rows):
    """For plants where checking the rules on each row would take minutes."""
    def triggers(verb):
        tables = ["lot", "batch", "movement", "shipment"]
        return "".join(f"alter table {table} {verb} trigger user;" for table in tables)

    insert(f"{triggers('disable')} {rows}; {triggers('enable')}")


def call(path, body=None, token=TOKEN):
    request = urllib.request.Request(
        os.environ["URL"] + path,
        data=None if body is None else json.dumps(body).encode(),
        headers={"authorization": f"Bearer {token}", "content-type": "application/json"},
    )
    began = time.monotonic()
    with urllib.request.urlopen(request, timeout=150) as reply:
        content = reply.read()
    print(f"{time.monotonic() - began:6.2f} s {len(content):>10} bytes  {path}")
    return json.loads(content) if content else None


def wait_until_up():
    for _ in range(600):
        try:
            return urllib.request.urlopen(os.environ["URL"] + "/healthz").close()
        except OSError:
            time.sleep(0.1)
    raise SystemExit("the server didn't start")


def status_of(request, *arguments):
    """For `record` or `void`. It's the refusal's status, or else 201 for an id and 204 for none."""
    try:
        return 204 if request(*arguments) is None else 201
    except urllib.error.HTTPError as refusal:
        return refusal.code


def add_operator():
    account = call("/accounts", {"name": "Ana", "role": "operator"})["id"]
    return call(f"/accounts/{account}/token", {})["token"]


def add_bin(code):
    return call("/bins", {"code": code, "name": "Bin"})


def add_batch(code):
    return call("/batches", {"code": code, "product": "Rub"})


def add_lot(code, grams=10**9):
    lot = {"code": code, "ingredient": "paprika", "supplier": "Vega", "grams": grams}
    return call("/lots", lot)


def withdraw(lot):
    return call("/recalls", {"lot": lot, "reason": "Salmonella"})


def record(at, movement, token=TOKEN):
    """Gives the new movement's id. `at` is a time in UTC, as a datetime or as RFC 3339 text."""
    text = at if isinstance(at, str) else f"{at.isoformat()}Z"
    return call("/movements", {"at": text, **movement}, token)["id"]


def void(id, token=TOKEN):
    return call(f"/movements/{id}/void", {"reason": "Typo"}, token)


def batches_of(lot):
    return {each["batch"]: each for each in call(f"/recalls/{lot}/batches")["items"]}


def pour(lot, bin, grams):
    return {"kind": "pour", "lot": lot, "bin": bin, "grams": grams}


def draw(bin, batch, grams):
    return {"kind": "draw", "bin": bin, "batch": batch, "grams": grams}


def transfer(source, to, grams):
    return {"kind": "transfer", "from": source, "to": to, "grams": grams}


def cleanout(bin):
    return {"kind": "cleanout", "bin": bin}


def rework(batch, bin, grams):
    return {"kind": "rework", "batch": batch, "bin": bin, "grams": grams}
