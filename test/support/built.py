"""Starts the built server for a script, and calls it as a browser would."""
import contextlib
import gzip
import json
import os
import re
import subprocess
import tarfile
import time
import urllib.error
import urllib.request
import uuid
from pathlib import Path

URL = os.environ["URL"]
PASSWORD = "a-long-password"
LOG = Path("server.log")


class Browser:
    def __init__(self):
        self.opener = urllib.request.build_opener(
            urllib.request.ProxyHandler({}), urllib.request.HTTPCookieProcessor()
        )

    def call(self, export, **arguments):
        headers = {"Content-Type": "application/json", "Idempotency-Key": str(uuid.uuid4())}
        body = json.dumps(arguments).encode()
        request = urllib.request.Request(f"{URL}/_calls/{export}", body, headers)
        return json.load(self.opener.open(request, timeout=30))

    def refusal(self, export, **arguments):
        """Returns the reply to a call that has to be refused."""
        try:
            self.call(export, **arguments)
        except urllib.error.HTTPError as refusal:
            return refusal.read().decode()
        raise AssertionError(f"{export} wasn't refused")

    def compressed_text(self, path):
        """Returns what's at this path, or "" if it comes uncompressed."""
        headers = {"Accept": "text/html", "Accept-Encoding": "gzip"}
        reply = self.opener.open(urllib.request.Request(URL + path, headers=headers), timeout=30)
        return gzip.decompress(reply.read()).decode() if reply.headers["Content-Encoding"] else ""


def logged(pattern):
    for _ in range(600):
        if found := re.search(pattern, LOG.read_text()):
            return found
        time.sleep(0.1)
    raise AssertionError(f"the server never logged {pattern}:\n{LOG.read_text()}")


@contextlib.contextmanager
def server(admin_email):
    settings = {"ADMIN_EMAIL": admin_email, "ADMIN_PASSWORD": PASSWORD, "SMTP": "log", "DATA": "data"}
    with LOG.open("w") as log:
        process = subprocess.Popen(
            [os.environ["PROGRAM"]], env={**os.environ, **settings}, stdout=log, stderr=log
        )
    try:
        logged(r"ready \d+")
        yield
    finally:
        process.kill()
        process.wait()


@contextlib.contextmanager
def server_on_earlier_data(archive_name):
    """Starts the server on the data that an earlier release wrote, and signs in its three people.

    In each archive they are the admin, who is the mentor, and then Ann and Bo.
    """
    Path("data").mkdir(mode=0o700)
    with tarfile.open(Path(__file__).resolve().parent / archive_name) as archive:
        for member in archive:
            Path(member.name).write_bytes(archive.extractfile(member).read())

    with server("early-admin@example.com"):
        people = Browser(), Browser(), Browser()
        for person, name in zip(people, ["admin", "ann", "bo"]):
            person.call("account/sign_in", email=f"early-{name}@example.com", password=PASSWORD)
        yield people
