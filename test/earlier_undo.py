#!/usr/bin/env python3
"""Checks the mentorings that were resumed while there was no limit on undoing.

The last such release wrote the archive. Ann finished with its admin, and undid that. So did Bo, who
had asked again in between and been declined. A finish in the archive is too old to undo by now, so
src/undoing.tests has those.
"""
import urllib.error

from support.built import PASSWORD, Browser, server, unpack_data


def first_card(member):
    return member.call("conversations/mine")["sent"][-1]


def check_finish_is_final(member, reason):
    card = first_card(member)
    assert card["is_resumed"] and card["is_finish_final"]
    member.call("requests/finish", id=card["id"])
    assert not first_card(member).get("undo_until")
    try:
        member.call("undoing/undo_finish", id=card["id"])
        raise AssertionError("the undo wasn't refused")
    except urllib.error.HTTPError as refusal:
        assert reason in refusal.read().decode()


unpack_data("data_before_undo_limit.tar.gz")

with server("early-admin@example.com"):
    ann, bo = Browser(), Browser()
    for person, name in [(ann, "ann"), (bo, "bo")]:
        person.call("account/sign_in", email=f"early-{name}@example.com", password=PASSWORD)

    anns = first_card(ann)
    assert anns["is_resumed"] and not anns["is_finish_final"]
    ann.call("requests/finish", id=anns["id"])
    ann.call("undoing/undo_finish", id=anns["id"])
    check_finish_is_final(ann, "already undone")
    check_finish_is_final(bo, "another request")
