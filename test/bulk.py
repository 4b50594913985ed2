#!/usr/bin/env python3
"""Downloads, lists, settles and takes back 20,000 records of 120 answers, and kills the server partway.

The test runner starts this in an empty folder, and sets PROGRAM and PORT.
"""
import json
import os
import socket
import subprocess
import time
from concurrent.futures import ThreadPoolExecutor

PORT = int(os.environ["PORT"])
TOKENS = {name: os.urandom(16).hex() for name in ["office", "ann"]}
IDS = [f"h{n:05}" for n in range(20_000)]
SPLIT = [f"water{n}" for n in range(11)]
CHOICES = SPLIT + [f"choice{n}" for n in range(69)]
TEXTS = ["village"] + [f"text{n}" for n in range(39)]
ANSWERS = {**{name: "piped" for name in CHOICES}, **{name: "x" * 40 for name in TEXTS}}


def start():
    tokens = ",".join(f"{name}:{token}" for name, token in TOKENS.items())
    server = subprocess.Popen(
        [os.environ["PROGRAM"], "--listen", f"127.0.0.1:{PORT}"],
        env={**os.environ, "TOKENS": tokens},
        stdout=subprocess.PIPE,
    )
    assert server.stdout.readline().startswith(b"listening"), "the server didn't start"
    return server


class Device:
    def __init__(self, name):
        self.stream = socket.create_connection(("127.0.0.1", PORT), timeout=120).makefile("rwb")
        assert self.call(op="hello", token=TOKENS[name])["reply"] == "welcome"

    def send(self, **request):
        self.stream.write(json.dumps(request, separators=(",", ":")).encode() + b"\n")
        self.stream.flush()

    def replies(self, **request):
        self.send(**request)
        replies = [json.loads(self.stream.readline())]
        while request["op"] != "fetch" and replies[-1]["reply"] in ("record", "merged"):
            replies.append(json.loads(self.stream.readline()))
        return replies

    def call(self, **request):
        return self.replies(**request)[-1]


def add(question, kind, **more):
    return {"step": "add_question", "question": question, "kind": kind, **more}


def split(question, choice, into):
    return {"step": "split_choice", "question": question, "choice": choice, "into": into}


def fill():
    first = [add(name, "choice", choices=["piped", "well"]) for name in CHOICES]
    first += [add(name, "text") for name in TEXTS]
    second = [split(name, "piped", ["tap", "standpipe"]) for name in SPLIT]
    for edition, steps in enumerate([first, second], 1):
        assert Device("office").call(op="publish", edition=edition, steps=steps)["reply"] == "published"

    def send(start):
        records = [{"id": id, "answers": ANSWERS} for id in IDS[start:start + 500]]
        assert Device("ann").call(op="sync", edition=1, records=records, limit=0)["reply"] == "synced"

    with ThreadPoolExecutor(20) as pool:
        list(pool.map(send, range(0, len(IDS), 500)))


def list_the_largest_page():
    *page, listed = Device("ann").replies(op="flagged", edition=1, after=IDS[4999], limit=10_000)
    assert [record["id"] for record in page] == IDS[5000:15_000]
    assert listed["more"] and listed["total"] == len(IDS)
    assert listed["counts"] == {name: {"ambiguous": len(IDS), "conflict": 0} for name in SPLIT}


def follow_up_on_five_questions():
    ann, five = Device("ann"), ["village", "text7", "text38", "choice0", "choice68"]
    *first, synced = ann.replies(op="sync", edition=2, only=five, limit=10_000)
    *second, synced = ann.replies(op="sync", edition=2, only=five, limit=10_000, cursor=synced["cursor"])
    records = first + second
    assert sorted(record["id"] for record in records) == IDS and not synced["more"]
    answers = {name: ANSWERS[name] for name in five}
    assert all(record["answers"] == answers and not record["flags"] for record in records)

    *page, listed = ann.replies(op="flagged", edition=2, only=five, limit=10_000)
    assert page == sorted(records, key=lambda record: record["id"])[:10_000] and listed["total"] == len(IDS)

    visited = page[5000:5500]
    sent = [{"id": r["id"], "base": r["version"], "answers": {**answers, "text7": "seen"}} for r in visited]
    *merged, _ = ann.replies(op="sync", edition=2, records=sent, limit=0)
    whole = {name: value for name, value in ANSWERS.items() if name not in SPLIT}
    assert [record["answers"] for record in merged] == [{**whole, "text7": "seen"}] * len(sent)
    assert all(len(record["flags"]) == len(SPLIT) for record in merged)


def count_flagged(question):
    return Device("ann").call(op="flagged", edition=2, question=question, limit=0)["total"]


def kill_during(server, request, id):
    """Kills the server once the request has changed this record, and starts it again."""
    office, ann = Device("office"), Device("ann")
    before = ann.call(op="fetch", edition=2, id=id)
    office.send(**request)
    deadline = time.monotonic() + 60
    while ann.call(op="fetch", edition=2, id=id) == before:
        assert time.monotonic() < deadline, f"{id} wasn't changed"
    server.kill()
    server.wait()
    return start()


def settlement(name, edition, question, given, choice, **more):
    as_of = Device("office").call(op="flagged", edition=edition, question=question, limit=0)["as_of"]
    return dict(
        op="settle", name=name, edition=edition, as_of=as_of,
        question=question, given=given, choice=choice, **more,
    )


def edit(id, **changes):
    ann = Device("ann")
    record = ann.call(op="fetch", edition=2, id=id)
    sent = {"id": id, "base": record["version"], "answers": {**record["answers"], **changes}}
    assert ann.replies(op="sync", edition=2, records=[sent], limit=0)[0]["reply"] == "merged"


def settle_the_heaviest_records():
    """Some are as large as they can be, and the others are slow to translate."""
    office, camps = Device("office"), [f"c{n}" for n in range(5000)]
    third = [add("camps", "choice", list=True, choices=camps + ["other"])]
    assert office.call(op="publish", edition=3, steps=third)["reply"] == "published"
    large = {"camps": ["other"], "village": "x" * 260_000}
    for n, answers in enumerate([large] * 300 + [{"camps": camps + ["other"]}] * 10):
        office.call(op="sync", edition=3, records=[{"id": f"k{n}", "answers": answers}], limit=0)
    fourth = [split("camps", "other", ["other", f"new-{camp}"]) for camp in camps]
    assert office.call(op="publish", edition=4, steps=fourth)["reply"] == "published"

    for name, where, count in [("slow", {"camps": "c9"}, 10), ("large", {}, 300)]:
        request = settlement(name, 4, "camps", "other", "new-c7", where=where)
        assert office.call(**request) == {"reply": "settled", "count": count, "skipped": []}
    assert office.call(op="unsettle", name="large") == {"reply": "unsettled", "count": 300, "skipped": []}


def timed(step):
    began = time.monotonic()
    step()
    print(f"{step.__name__}: {time.monotonic() - began:.1f} s")


def main():
    server = start()
    try:
        for step in [fill, list_the_largest_page, follow_up_on_five_questions]:
            timed(step)

        request = settlement("s1", 2, "water0", "piped", "tap")
        edit(IDS[-1], village="Tal")
        server = kill_during(server, request, IDS[0])
        print(f"{count_flagged('water0')} were still flagged after the kill")
        settled = {"reply": "settled", "count": len(IDS) - 1, "skipped": IDS[-1:]}
        assert Device("office").call(**request) == settled and count_flagged("water0") == 1

        edit(IDS[-2], water0="well")
        server = kill_during(server, dict(op="unsettle", name="s1"), IDS[0])
        print(f"{count_flagged('water0')} were flagged again after the kill")
        unsettled = {"reply": "unsettled", "count": len(IDS) - 2, "skipped": [IDS[-2]]}
        assert Device("office").call(op="unsettle", name="s1") == unsettled
        assert Device("office").call(**request) == settled and count_flagged("water0") == len(IDS) - 1

        timed(settle_the_heaviest_records)
        server.terminate()
        assert server.wait(30) == 0, "the server didn't stop cleanly"
    finally:
        server.kill()


if __name__ == "__main__":
    main()
