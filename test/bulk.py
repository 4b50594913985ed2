#!/usr/bin/env python3
"""Lists the flags of 20,000 records of 120 answers, through the built server.

The test runner starts this in an empty folder, and sets PROGRAM and PORT.
"""
import json
import os
import socket
import subprocess
import time
from concurrent.futures import ThreadPoolExecutor

PORT = int(os.environ["PORT"])
TOKENS = {name: os.urandom(16).hex() for name in ["office", "ann"]}
IDS = [f"h{n:05}" for n in range(20_000)]
SPLIT = [f"water{n}" for n in range(11)]
CHOICES = SPLIT + [f"choice{n}" for n in range(69)]
TEXTS = ["village"] + [f"text{n}" for n in range(39)]
ANSWERS = {**{name: "piped" for name in CHOICES}, **{name: "x" * 40 for name in TEXTS}}


def start():
    tokens = ",".join(f"{name}:{token}" for name, token in TOKENS.items())
    server = subprocess.Popen(
        [os.environ["PROGRAM"], "--listen", f"127.0.0.1:{PORT}"],
        env={**os.environ, "TOKENS": tokens},
        stdout=subprocess.PIPE,
    )
    assert server.stdout.readline().startswith(b"listening"), "the server didn't start"
    return server


class Device:
    def __init__(self, name):
        self.stream = socket.create_connection(("127.0.0.1", PORT), timeout=120).makefile("rwb")
        assert self.call(op="hello", token=TOKENS[name])["reply"] == "welcome"

    def send(self, **request):
        self.stream.write(json.dumps(request, separators=(",", ":")).encode() + b"\n")
        self.stream.flush()

    def replies(self, **request):
        self.send(**request)
        replies = [json.loads(self.stream.readline())]
        while request["op"] != "fetch" and replies[-1]["reply"] in ("record", "merged"):
            replies.append(json.loads(self.stream.readline()))
        return replies

    def call(self, **request):
        return self.replies(**request)[-1]


def add(question, kind, **more):
    return {"step": "add_question", "question": question, "kind": kind, **more}


def split(question, choice, into):
    return {"step": "split_choice", "question": question, "choice": choice, "into": into}


def fill():
    first = [add(name, "choice", choices=["piped", "well"]) for name in CHOICES]
    first += [add(name, "text") for name in TEXTS]
    second = [split(name, "piped", ["tap", "standpipe"]) for name in SPLIT]
    for edition, steps in enumerate([first, second], 1):
        assert Device("office").call(op="publish", edition=edition, steps=steps)["reply"] == "published"

    def send(start):
        records = [{"id": id, "answers": ANSWERS} for id in IDS[start:start + 500]]
        assert Device("ann").call(op="sync", edition=1, records=records, limit=0)["reply"] == "synced"

    with ThreadPoolExecutor(20) as pool:
        list(pool.map(send, range(0, len(IDS), 500)))


def list_the_largest_page():
    *page, listed = Device("ann").replies(op="flagged", edition=1, after=IDS[4999], limit=10_000)
    assert [record["id"] for record in page] == IDS[5000:15_000]
    assert listed["more"] and listed["total"] == len(IDS)
    assert listed["counts"] == {name: {"ambiguous": len(IDS), "conflict": 0} for name in SPLIT}


def timed(step):
    began = time.monotonic()
    step()
    print(f"{step.__name__}: {time.monotonic() - began:.1f} s")


def main():
    server = start()
    try:
        for step in [fill, list_the_largest_page]:
            timed(step)
        server.terminate()
        assert server.wait(30) == 0, "the server didn't stop cleanly"
    finally:
        server.kill()


if __name__ == "__main__":
    main()
