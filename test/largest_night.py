#!/usr/bin/env python3
"""Takes the largest night that the app allows through the built server, from draft to reveal."""
import json
import os
import re
import subprocess
import tempfile
import time
import urllib.error
import urllib.request
import uuid

URL = os.environ["URL"].rstrip("/")
PASSWORD = "a-long-password"
WIDE = "\N{TELESCOPE}"  # Limits count characters, and this one takes four bytes.
ALL_DAY = {"from": 0, "to": 24}


def new_client():
    opener = urllib.request.build_opener(
        urllib.request.ProxyHandler({}), urllib.request.HTTPCookieProcessor()
    )

    def call(path, **arguments):
        headers = {"content-type": "application/json", "idempotency-key": str(uuid.uuid4())}
        body = json.dumps(arguments, ensure_ascii=False).encode()
        try:
            reply = opener.open(urllib.request.Request(f"{URL}/_calls/{path}", body, headers), timeout=30)
        except urllib.error.HTTPError as refusal:
            raise SystemExit(f"{path} got {refusal.code}: {refusal.read().decode()}")
        return json.loads(reply.read() or "null")

    return call


def wait_for(log, pattern):
    for _ in range(600):
        with open(log) as lines:
            if found := re.search(pattern, lines.read()):
                return found
        time.sleep(0.1)
    raise SystemExit(f"The server never logged {pattern}.")


def open_largest_night(instructor):
    outline = {"title": WIDE * 80, "briefing": WIDE * 2000, "hours": ALL_DAY}
    night = instructor("drafts/create", outline=outline)
    for value in range(950, 1000):
        job = {"name": f"{value}{WIDE * 57}", "value": value, "window": ALL_DAY, "needs": "clear"}
        instructor("jobs/add", night_id=night, details=job)
    for hour in range(24):
        instructor("skies/set_hour", night_id=night, record="forecast", hour=hour, sky="clear")
    instructor("skies/fill_from_forecast", night_id=night)
    instructor("stages/open", seen=instructor("nights/get", id=night)["writing"])
    return night


def play(log):
    wait_for(log, "listening")
    instructor, trainee = new_client(), new_client()
    instructor("account/sign_in", email="ines@example.com", password=PASSWORD)
    instructor("people/invite", name=WIDE * 100, email="ann@example.com", role="trainee")
    trainee("reset/set_password", code=wait_for(log, r"/reset#(\w+)")[1], password=PASSWORD)
    trainee("account/sign_in", email="ann@example.com", password=PASSWORD)

    night = open_largest_night(instructor)
    desk = trainee("nights/get", id=night)["ranking"]
    trainee("lists/hand_in", seen=desk, order=[job["id"] for job in reversed(desk["sheet"]["jobs"])])
    instructor("stages/reveal_night", seen=instructor("nights/get", id=night)["collecting"]["script"])

    # The 24 most valuable jobs each get an hour.
    progress = trainee("nights/list")[0]["progress"]
    assert progress == {"earned": sum(range(976, 1000))}, progress


with tempfile.TemporaryDirectory() as folder, open(f"{folder}/log", "w") as output:
    settings = {"DATA": f"{folder}/data", "SMTP": "log", "ADMIN_EMAIL": "ines@example.com", "ADMIN_PASSWORD": PASSWORD}
    server = subprocess.Popen([os.environ["PROGRAM"]], env=os.environ | settings, stdout=output, stderr=output)
    try:
        play(output.name)
    finally:
        server.terminate()
        server.wait()
