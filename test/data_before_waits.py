#!/usr/bin/env python3
"""Checks that the built server opens the data of the last release before waiting lists.

That release wrote the archive. Its admin went from accountant to consultant, and has two places.
Ann is their mentee, and Bo's request is waiting for an answer.
"""
from support.built import server_on_earlier_data

with server_on_earlier_data("data_before_waits.tar.gz") as (mentor, ann, bo):
    for person in (mentor, ann, bo):
        assert person.call("waiting/mine") == []

    assert mentor.call("overview/wanted") == []
    assert mentor.call("overview/totals") == dict(mentors=1, free_places=1, waiting=1, under_way=1)
    own = mentor.call("conversations/mine")
    assert (own["places"], own["held"]) == (2, 0)
    assert [(it["name"], it["status"]) for it in own["received"]] == [("Bo", "waiting"), ("Ann", "accepted")]

    named = own["received"][0]["move"]
    move = {"from": named["from_id"], "to": named["to_id"]}
    assert [(it["name"], it["free_places"]) for it in bo.call("search/mentors", **move)] == [("Admin", 1)]

    # Ann can't ask her own mentor, so she can wait, and is offered a place once they've finished.
    ann.call("waiting/join", **move)
    ann.call("requests/finish", id=own["received"][1]["id"])
    assert ann.call("waiting/mine")[0]["held"]["mentor_name"] == "Admin"
