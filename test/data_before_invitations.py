#!/usr/bin/env python3
"""Starts the built server on data that was saved by the last release that let anyone join.

Ines is its admin, and the sample night is open. Two trainees named Ann joined by themselves, and
so did Bo, who is an instructor.
"""
from built_server import expect_refusal, running_on, signed_in


def hand_in(trainee, night):
    desk = trainee("nights/get", id=night)["ranking"]
    trainee("lists/hand_in", seen=desk, order=[job["id"] for job in desk["sheet"]["jobs"]])


def play():
    ines, bo = signed_in("ines"), signed_in("bo")
    ids = {person["email"].split("@")[0]: person["id"] for person in ines("people/list")}
    night = ines("nights/list")[0]["id"]
    for name in ["ann.a", "ann.b"]:
        hand_in(signed_in(name), night)

    expect_refusal("has that name", lambda: bo("people/rename", id=ids["ann.b"], change={"was": "Ann", "now": "ANN"}))
    bo("people/rename", id=ids["ann.b"], change={"was": "Ann", "now": "Ann B"})
    collection = bo("nights/get", id=night)["collecting"]

    # Bo was an instructor when this release started, so he's barred from the night that it found.
    ines("people/set_role", id=ids["bo"], role="trainee")
    expect_refusal("actual sky", lambda: hand_in(bo, night))

    ines("stages/reveal_night", seen=collection["script"])
    names = [entry["trainee"]["name"] for entry in bo("nights/get", id=night)["revealed"]["entries"]]
    assert names == ["Ann", "Ann B"], names


with running_on("before_invitations.tar.gz"):
    play()
