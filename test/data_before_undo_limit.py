#!/usr/bin/env python3
"""Checks the mentorings that were resumed while there was no limit on undoing.

The last such release wrote the archive. Ann finished with its admin, and undid that. So did Bo, who
had asked again in between and been declined. A finish in the archive is too old to undo by now, so
src/undoing.tests has those.
"""
from support.built import server_on_earlier_data


def first_card(member):
    return member.call("conversations/mine")["sent"][-1]


def check_finish_is_final(member, reason):
    card = first_card(member)
    assert card["is_resumed"] and card["is_finish_final"]
    member.call("requests/finish", id=card["id"])
    assert not first_card(member).get("undo_until")
    assert reason in member.refusal("undoing/undo_finish", id=card["id"])


with server_on_earlier_data("data_before_undo_limit.tar.gz") as (_, ann, bo):
    anns = first_card(ann)
    assert anns["is_resumed"] and not anns["is_finish_final"]
    ann.call("requests/finish", id=anns["id"])
    ann.call("undoing/undo_finish", id=anns["id"])
    check_finish_is_final(ann, "already undone")
    check_finish_is_final(bo, "another request")
