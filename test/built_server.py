"""What the scripts share: starting the built server, and calling it as its page does."""
import contextlib
import json
import os
import pathlib
import re
import subprocess
import tarfile
import tempfile
import time
import urllib.error
import urllib.request
import uuid

URL = os.environ["URL"].rstrip("/")
PASSWORD = "a-long-password"


class Refusal(Exception):
    pass


def new_client():
    opener = urllib.request.build_opener(
        urllib.request.ProxyHandler({}), urllib.request.HTTPCookieProcessor()
    )

    def call(path, **arguments):
        headers = {"content-type": "application/json", "idempotency-key": str(uuid.uuid4())}
        body = json.dumps(arguments, ensure_ascii=False).encode()
        try:
            reply = opener.open(urllib.request.Request(f"{URL}/_calls/{path}", body, headers), timeout=30)
        except urllib.error.HTTPError as refusal:
            raise Refusal(f"{path} got {refusal.code}: {refusal.read().decode()}")
        return json.loads(reply.read() or "null")

    return call


def signed_in(name):
    client = new_client()
    client("account/sign_in", email=f"{name}@example.com", password=PASSWORD)
    return client


def expect_refusal(reason, request):
    try:
        request()
    except Refusal as refusal:
        assert reason in str(refusal), refusal
    else:
        raise SystemExit(f"This wasn't refused: {reason}")


def wait_for(log, pattern):
    for _ in range(600):
        with open(log) as lines:
            if found := re.search(pattern, lines.read()):
                return found
        time.sleep(0.1)
    raise SystemExit(f"The server never logged {pattern}.")


@contextlib.contextmanager
def running(folder):
    """Runs the server on folder/data, with Ines as its admin, and gives the path of its log."""
    settings = {"DATA": f"{folder}/data", "SMTP": "log", "ADMIN_EMAIL": "ines@example.com", "ADMIN_PASSWORD": PASSWORD}
    with open(f"{folder}/log", "w") as output:
        server = subprocess.Popen([os.environ["PROGRAM"]], env=os.environ | settings, stdout=output, stderr=output)
        try:
            wait_for(output.name, "listening")
            yield output.name
        finally:
            server.terminate()
            server.wait()


@contextlib.contextmanager
def running_on(archive):
    """Runs the server on a copy of what an earlier release saved, from test/data."""
    with tempfile.TemporaryDirectory() as folder:
        with tarfile.open(pathlib.Path(__file__).parent / "data" / archive) as saved:
            saved.extractall(f"{folder}/data")
        with running(folder):
            yield
