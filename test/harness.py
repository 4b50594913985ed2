"""Starts the built server and talks to it, for the scripts in this folder.

The test runner starts each of those in an empty folder, and sets PROGRAM and PORT. It doesn't run
this file, which has no #! line.
"""
import json
import os
import socket
import subprocess
import time

PORT = int(os.environ["PORT"])
TABLETS = [f"tablet-{n}" for n in range(20)]
TOKENS = {name: os.urandom(16).hex() for name in ["office", "ann"] + TABLETS}


def start():
    tokens = ",".join(f"{name}:{token}" for name, token in TOKENS.items())
    server = subprocess.Popen(
        [os.environ["PROGRAM"], "--listen", f"127.0.0.1:{PORT}"],
        env={**os.environ, "TOKENS": tokens},
        stdout=subprocess.PIPE,
    )
    assert server.stdout.readline().startswith(b"listening"), "the server didn't start"
    return server


class Device:
    def __init__(self, name):
        self.stream = socket.create_connection(("127.0.0.1", PORT), timeout=120).makefile("rwb")
        assert self.call(op="hello", token=TOKENS[name])["reply"] == "welcome"

    def send(self, **request):
        self.stream.write(json.dumps(request, separators=(",", ":")).encode() + b"\n")
        self.stream.flush()

    def read(self):
        return json.loads(self.stream.readline())

    def replies(self, **request):
        self.send(**request)
        replies = [self.read()]
        while request["op"] != "fetch" and replies[-1]["reply"] in ("record", "merged", "refused"):
            replies.append(self.read())
        return replies

    def call(self, **request):
        """Returns the last reply."""
        return self.replies(**request)[-1]

    def sync(self, edition, records=(), limit=0, **more):
        """Returns the replies that come before `synced`."""
        *replies, last = self.replies(op="sync", edition=edition, records=records, limit=limit, **more)
        assert last["reply"] == "synced", last
        return replies


def returned(record, **changes):
    return {"id": record["id"], "base": record["version"], "answers": {**record["answers"], **changes}}


def add(question, kind, **more):
    return {"step": "add_question", "question": question, "kind": kind, **more}


def split(question, choice, into):
    return {"step": "split_choice", "question": question, "choice": choice, "into": into}


def timed(step):
    began = time.monotonic()
    result = step()
    print(f"{step.__name__}: {time.monotonic() - began:.1f} s")
    return result
