#!/usr/bin/env python3
"""Takes the largest night that the app allows through the built server, from draft to reveal and copy."""
import tempfile

from built_server import PASSWORD, expect_refusal, new_client, running, signed_in, wait_for

WIDE = "\N{TELESCOPE}"  # Limits count characters, and this one takes four bytes.
ALL_DAY = {"from": 0, "to": 24}


def open_largest_night(instructor):
    outline = {"title": WIDE * 80, "briefing": WIDE * 2000, "hours": ALL_DAY}
    night = instructor("drafts/create", outline=outline)
    for value in range(950, 1000):
        job = {"name": f"{value}{WIDE * 57}", "value": value, "window": ALL_DAY, "needs": "clear"}
        instructor("jobs/add", night_id=night, details=job)
    for hour in range(24):
        instructor("skies/set_hour", night_id=night, record="forecast", hour=hour, sky="clear")
    instructor("skies/fill_from_forecast", night_id=night)
    for number, chance in enumerate([24, 25, 25, 25]):
        instructor("outlooks/add", night_id=night, details={"name": f"{number}{WIDE * 39}", "chance": chance})
    for outlook in instructor("nights/get", id=night)["writing"]["sheet"]["outlooks"]:
        for hour in range(24):
            instructor("skies/set_hour", night_id=night, record={"outlook": outlook["id"]}, hour=hour, sky="overcast")
    instructor("stages/open", seen=instructor("nights/get", id=night)["writing"])
    return night


def copy_with_sky(instructor, night):
    expect_refusal("already has 4 outlooks", lambda: instructor("drafts/reuse_with_sky", id=night))

    # With three outlooks, it's the largest night that can be.
    rerun = instructor("drafts/reuse", id=night)
    outlooks = instructor("nights/get", id=rerun)["writing"]["sheet"]["outlooks"]
    instructor("outlooks/remove", night_id=rerun, seen=outlooks.pop())
    instructor("skies/set_hour", night_id=rerun, record="actual", hour=23, sky="hazy")
    instructor("skies/fill_from_forecast", night_id=rerun)
    instructor("stages/open", seen=instructor("nights/get", id=rerun)["writing"])
    original = instructor("nights/get", id=rerun)["collecting"]["script"]
    instructor("stages/reveal_night", seen=original)

    copied = instructor("nights/get", id=instructor("drafts/reuse_with_sky", id=rerun))["writing"]
    added = copied["sheet"]["outlooks"].pop()
    assert (added["name"], added["chance"], added["weather"]) == ("Last time", 10, original["actual"]), added
    assert copied["sheet"] == original["sheet"] and not copied["actual"]


def play(log):
    instructor = signed_in("ines")
    instructor("people/invite", name=WIDE * 100, email="ann@example.com", role="trainee")
    new_client()("reset/set_password", code=wait_for(log, r"/reset#(\w+)")[1], password=PASSWORD)
    trainee = signed_in("ann")

    night = open_largest_night(instructor)
    desk = trainee("nights/get", id=night)["ranking"]
    trainee("lists/hand_in", seen=desk, order=[job["id"] for job in reversed(desk["sheet"]["jobs"])])
    instructor("stages/reveal_night", seen=instructor("nights/get", id=night)["collecting"]["script"])

    # The 24 most valuable jobs each get an hour, however bleak the outlooks were.
    progress = trainee("nights/list")[0]["progress"]
    assert progress == {"earned": sum(range(976, 1000))}, progress
    copy_with_sky(instructor, night)


with tempfile.TemporaryDirectory() as folder, running(folder) as log:
    play(log)
