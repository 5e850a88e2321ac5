#!/usr/bin/env python3
"""Checks that a mentoring which was finished before there was Undo opens, and can't be undone.

The last release without Undo wrote the archive. Its admin accepted Ann and Bo, and Ann finished.
The reason for the refusal shows that it isn't for the archive's age.
"""
from support.built import server_on_earlier_data


def cards(person):
    own = person.call("conversations/mine")
    return own["sent"] + own["received"]


with server_on_earlier_data("data_before_undo.tar.gz") as (mentor, ann, bo):
    earlier = cards(mentor)
    assert [(it["name"], it["status"]) for it in earlier] == [("Bo", "accepted"), ("Ann", "finished")]
    assert all((it["question"], it["reply"], it["is_resumed"]) == ("How?", "Gladly", False) for it in earlier)

    for person in (mentor, ann):
        assert not any(it.get("undo_until") for it in cards(person))
        refusal = person.refusal("undoing/undo_finish", id=earlier[1]["id"])
        assert "finished before there was a way to undo it" in refusal
    assert cards(mentor) == earlier

    # One that was still under way is like any other.
    bo.call("requests/finish", id=earlier[0]["id"])
    assert cards(bo)[0]["undo_until"]
    bo.call("undoing/undo_finish", id=earlier[0]["id"])
    assert cards(bo)[0]["contact"]["email"] == "early-admin@example.com"
