#!/usr/bin/env python3
"""Checks that the built server compresses no screen that has a secret in it.

The server draws a visit's first screen into its document, along with the results of that screen's
queries. Only a built server does that, so src/replies.tests can't see it.
"""
import re
from pathlib import Path

from support.built import PASSWORD, Browser, logged, server

SECRET = "top-secret"
ADMIN_EMAIL = f"{SECRET}-admin@example.com"


def mentor_and_mentee():
    """Returns an admin who is a mentor, their mentee, and the search that finds that mentor."""
    mentor, mentee = Browser(), Browser()
    mentor.call("account/sign_in", email=ADMIN_EMAIL, password=PASSWORD)
    mentor.call("people/invite", name="Ann", email=f"{SECRET}-ann@example.com", role="member")
    mentee.call("reset/set_password", code=logged(r"/reset#([\w.-]+)[^\w.-]")[1], password=PASSWORD)
    mentee.call("account/sign_in", email=f"{SECRET}-ann@example.com", password=PASSWORD)

    mentor.call("job_types/add_common")
    first, second = [job_type["id"] for job_type in mentor.call("job_types/list")[:2]]
    jobs = [{"id": 0, "type_id": first, "since": 2010}, {"id": 1, "type_id": second, "since": 2018}]
    blank = mentor.call("profile/mine")
    mentor.call("profile/save", change={"was": blank, "now": {**blank, "jobs": jobs}})

    move = {"from": first, "to": second}
    mentor_id = mentee.call("search/mentors", **move)[0]["id"]
    request_id = mentee.call("asking/ask", mentor_id=mentor_id, question=SECRET, **move)
    mentor.call("requests/accept", id=request_id, reply=SECRET)
    return mentor, mentee, f"/?from={first}&to={second}"


def screens():
    sources = (Path(__file__).resolve().parent.parent / "site/src").glob("*.stet")
    return [path for file in sources for path in re.findall(r'\sat "(/[^"]*)"', file.read_text())]


with server(ADMIN_EMAIL):
    mentor, mentee, search = mentor_and_mentee()
    assert "/conversations" in screens()
    telltale = {
        path
        for path in screens() + [search]
        for person in (mentor, mentee)
        if SECRET in person.compressed_text(path)
    }
    assert not telltale, f"these are compressed with a secret in them: {sorted(telltale)}"

    # A busy server may leave a screen undrawn, so this gets several tries.
    assert any("made this move" in mentee.compressed_text(search) for _ in range(20))
    script = re.search(r'src="(/assets/[^"]+)"', mentee.compressed_text("/conversations"))[1]
    assert mentee.compressed_text(script), "the page's script isn't compressed"
