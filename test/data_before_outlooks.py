#!/usr/bin/env python3
"""Starts the built server on data that was saved by the last release that had no outlooks.

Ines is its admin, and the sample night is open. Ann has handed in its jobs in their own order.
"""
from built_server import running_on, signed_in

with running_on("before_outlooks.tar.gz"):
    ines, ann = signed_in("ines"), signed_in("ann")
    night = ann("nights/list")[0]["id"]
    desk = ann("nights/get", id=night)["ranking"]
    assert desk["sheet"]["outlooks"] == [], desk
    assert desk["order"] == [job["id"] for job in desk["sheet"]["jobs"]], desk

    ines("stages/reveal_night", seen=ines("nights/get", id=night)["collecting"]["script"])
    assert ann("nights/get", id=night)["revealed"]["sheet"] == desk["sheet"]
    progress = ann("nights/list")[0]["progress"]
    assert progress == {"earned": 360}, progress
