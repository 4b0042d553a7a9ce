"""What the scripts share: starting the built server, calling it as the page does, and common steps."""
import contextlib
import http.client
import json
import os
import subprocess
import time
import uuid

PORT = int(os.environ["PORT"])
PASSWORD = "a-long-test-password"


@contextlib.contextmanager
def running(admin_mailbox):
    settings = {"ADMIN_EMAIL": f"{admin_mailbox}@example.com", "ADMIN_PASSWORD": PASSWORD, "DATA": "data"}
    server = subprocess.Popen([os.environ["PROGRAM"]], env=os.environ | settings, stderr=subprocess.DEVNULL)
    try:
        yield
    finally:
        server.terminate()
        server.wait()


def as_sent(value):
    """As the page sends it, with no padding or escapes."""
    return json.dumps(value, ensure_ascii=False, separators=(",", ":")).encode()


class Refused(Exception):
    pass


class Client:
    def __init__(self):
        self.cookie = ""

    def call(self, export, **arguments):
        connection = http.client.HTTPConnection("127.0.0.1", PORT, timeout=60)
        headers = {
            "Content-Type": "application/json",
            "Cookie": self.cookie,
            "Idempotency-Key": str(uuid.uuid4()),
            "Origin": f"http://127.0.0.1:{PORT}",
        }
        connection.request("POST", f"/_calls/{export}", as_sent(arguments), headers)
        reply = connection.getresponse()
        body = reply.read()
        connection.close()
        if 400 <= reply.status < 500:
            raise Refused(f"{export} got {reply.status}: {body[:300]}")
        assert reply.status < 300, f"{export} got {reply.status}: {body[:300]}"
        self.cookie = reply.getheader("Set-Cookie", self.cookie).split(";")[0]
        return json.loads(body) if body else None


def signed_in(mailbox):
    client = Client()
    for _ in range(300):
        try:
            client.call("account/sign_in", email=f"{mailbox}@example.com", password=PASSWORD)
            return client
        except ConnectionRefusedError:
            time.sleep(0.1)
    raise SystemExit("The server didn't start.")


@contextlib.contextmanager
def refused(reason):
    """Expects the call inside to be refused for this reason."""
    try:
        yield
    except Refused as refusal:
        assert reason in str(refusal), refusal
    else:
        raise AssertionError(f"The call wasn't refused with: {reason}")


def dating(age):
    return {"age": age, "uncertainty": 10, "source": "A paper"}


def review_of(client, revision_id):
    """What a curator is shown, and sends back with their decision."""
    return client.call("revisions/one", id=revision_id)["review"]


def accept(curator, review):
    curator.call("revisions/accept", seen=review, note="")
