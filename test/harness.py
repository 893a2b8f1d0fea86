"""What the scripts share: two real copies of the server on one database, and ways to call them."""
import contextlib
import http.client
import json
import os
import subprocess
import time

TOKEN = "the-admin-token-for-this-script"
PORTS = [int(os.environ["PORT"]), int(os.environ["PORT"]) + 1]
SMALL = 1  # This copy is short of memory, and still has to send the longest plans.


@contextlib.contextmanager
def two_servers():
    servers = [
        subprocess.Popen([os.environ["PROGRAM"]], env={
            **os.environ, "PORT": str(port), "ADMIN_TOKEN": TOKEN, **({"STET_MEMORY": "256M"} if copy == SMALL else {}),
        })
        for copy, port in enumerate(PORTS)
    ]
    try:
        for copy in range(len(servers)):
            wait_until_up(copy)
        yield
    finally:
        for server in servers:
            server.terminate()
        for server in servers:
            server.wait()


def wait_until_up(copy):
    for _ in range(300):
        try:
            if call("GET", "/shots", copy=copy)[0] == 200:
                return
        except OSError:
            pass
        time.sleep(0.1)
    raise SystemExit("the server didn't start")


def send(method, path, body=None, copy=0, token=TOKEN):
    """Returns the status, and the body unread, since parsing a long one holds up the other threads."""
    headers = {"authorization": f"Bearer {token}", "content-type": "application/json"}
    with contextlib.closing(http.client.HTTPConnection("127.0.0.1", PORTS[copy], timeout=60)) as connection:
        connection.request(method, path, None if body is None else json.dumps(body), headers)
        reply = connection.getresponse()
        return reply.status, reply.read()


def call(method, path, body=None, copy=0, token=TOKEN):
    """Returns the status and the parsed body."""
    status, reply = send(method, path, body, copy, token)
    return status, None if status == 204 else json.loads(reply)


def expect(status, method, path, body=None, copy=0, token=TOKEN):
    """Returns the parsed body of a reply that has to have this status."""
    began = time.monotonic()
    got, reply = call(method, path, body, copy, token)
    assert got == status, (method, path, got, str(reply)[:300])
    if (took := time.monotonic() - began) > 0.05:
        print(f"{took:.2f} s: {method} {path[:40]}")
    return reply


def read_list(path, copy=0):
    """Returns the items of every page."""
    items, after = [], ""
    while after is not None:
        page = expect(200, "GET", f"{path}?after={after}", copy=copy)
        items += page["items"]
        after = page.get("next")
    return items


def longest_name(label=""):
    """It's as long as allowed, and twice that in JSON."""
    return str(label).rjust(200, '"')


def add_account(role, name=None):
    return expect(201, "POST", "/accounts", {"name": name or role, "role": role})["id"]


def new_token(account, copy=0, by=TOKEN):
    """This ends the account's last one."""
    return expect(201, "POST", f"/accounts/{account}/token", copy=copy, token=by)["token"]


def add_shot(name):
    return f"/shots/{expect(201, 'POST', '/shots', {'name': name})['id']}"


def last_revision(shot):
    return expect(200, "GET", f"{shot}/revisions?limit=1")["last_revision"]


def frames(first, last):
    return {"first": first, "last": last}


def link(child, parent, first, last):
    return {"child": child, "parent": parent, "frames": frames(first, last)}


def publish_in_edits(shot, links):
    """Returns their ids."""
    edits = [{"publish": links[at:at + 100]} for at in range(0, len(links), 100)]
    return [each["id"] for edit in edits for each in expect(201, "POST", f"{shot}/edits", edit)["attachments"]]
