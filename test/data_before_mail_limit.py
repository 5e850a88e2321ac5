#!/usr/bin/env python3
"""Checks that the mail which an earlier release queued is still sent, once each.

The last release without a limit on offer mail wrote the archive, while its relay was down. Ann asked
the admin and was accepted. Bo waited, and was offered the place when she finished. That release
queued an offer's mail with the mail about requests.
"""
import re

from support.built import LOG, logged, server_on_earlier_data

EXPECTED = [
    ("admin", "Someone has asked you for a conversation", "mentor"),
    ("ann", "Your request has been answered", "member"),
    ("bo", "A place is held for you for 72 hours", "member"),
]

with server_on_earlier_data("data_before_mail_limit.tar.gz"):
    for name, subject, side in EXPECTED:
        logged(rf'to "early-{name}@example.com": "{subject}"\n(.*mail:   .*\n)*.*\?side={side}"')

assert sorted(re.findall(r'to "early-(\w+)@', LOG.read_text())) == ["admin", "ann", "bo"]
