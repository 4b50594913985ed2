#!/usr/bin/env python3
"""Downloads, lists, settles and takes back 20,000 records of 120 answers, and kills the server partway."""
import time
from concurrent.futures import ThreadPoolExecutor

from harness import Device, add, returned, split, start, timed

IDS = [f"h{n:05}" for n in range(20_000)]
SPLIT = [f"water{n}" for n in range(11)]
CHOICES = SPLIT + [f"choice{n}" for n in range(69)]
TEXTS = ["village"] + [f"text{n}" for n in range(39)]
ANSWERS = {**{name: "piped" for name in CHOICES}, **{name: "x" * 40 for name in TEXTS}}


def fill():
    first = [add(name, "choice", choices=["piped", "well"]) for name in CHOICES]
    first += [add(name, "text") for name in TEXTS]
    second = [split(name, "piped", ["tap", "standpipe"]) for name in SPLIT]
    for edition, steps in enumerate([first, second], 1):
        assert Device("office").call(op="publish", edition=edition, steps=steps)["reply"] == "published"

    def send(start):
        records = [{"id": id, "answers": ANSWERS} for id in IDS[start:start + 500]]
        assert [reply["reply"] for reply in Device("ann").sync(1, records)] == ["merged"] * len(records)

    with ThreadPoolExecutor(20) as pool:
        list(pool.map(send, range(0, len(IDS), 500)))


def list_the_largest_page():
    *page, listed = Device("ann").replies(op="flagged", edition=1, after=IDS[4999], limit=10_000)
    assert [record["id"] for record in page] == IDS[5000:15_000]
    assert listed["more"] and listed["total"] == len(IDS)
    assert listed["counts"] == {name: {"ambiguous": len(IDS), "conflict": 0} for name in SPLIT}


def follow_up_on_five_questions():
    ann, five = Device("ann"), ["village", "text7", "text38", "choice0", "choice68"]
    *first, synced = ann.replies(op="sync", edition=2, only=five, limit=10_000)
    *second, synced = ann.replies(op="sync", edition=2, only=five, limit=10_000, cursor=synced["cursor"])
    records = first + second
    assert sorted(record["id"] for record in records) == IDS and not synced["more"]
    answers = {name: ANSWERS[name] for name in five}
    assert all(record["answers"] == answers and not record["flags"] for record in records)

    *page, listed = ann.replies(op="flagged", edition=2, only=five, limit=10_000)
    assert page == sorted(records, key=lambda record: record["id"])[:10_000] and listed["total"] == len(IDS)

    sent = [returned(record, text7="seen") for record in page[5000:5500]]
    merged = ann.sync(2, sent)
    whole = {name: value for name, value in ANSWERS.items() if name not in SPLIT}
    assert [record["answers"] for record in merged] == [{**whole, "text7": "seen"}] * len(sent)
    assert all(len(record["flags"]) == len(SPLIT) for record in merged)


def count_flagged(question):
    return Device("ann").call(op="flagged", edition=2, question=question, limit=0)["total"]


def kill_during(server, request, id):
    """Kills the server once the request has changed this record, and starts it again."""
    office, ann = Device("office"), Device("ann")
    before = ann.call(op="fetch", edition=2, id=id)
    office.send(**request)
    deadline = time.monotonic() + 60
    while ann.call(op="fetch", edition=2, id=id) == before:
        assert time.monotonic() < deadline, f"{id} wasn't changed"
    server.kill()
    server.wait()
    return start()


def settlement(name, edition, question, given, choice, **more):
    as_of = Device("office").call(op="flagged", edition=edition, question=question, limit=0)["as_of"]
    return dict(
        op="settle", name=name, edition=edition, as_of=as_of,
        question=question, given=given, choice=choice, **more,
    )


def edit(id, **changes):
    ann = Device("ann")
    [reply] = ann.sync(2, [returned(ann.call(op="fetch", edition=2, id=id), **changes)])
    assert reply["reply"] == "merged"


def settle_the_heaviest_records():
    """Some are as large as they can be, and the others are slow to translate."""
    office, camps = Device("office"), [f"c{n}" for n in range(5000)]
    third = [add("camps", "choice", list=True, choices=camps + ["other"])]
    assert office.call(op="publish", edition=3, steps=third)["reply"] == "published"
    large = {"camps": ["other"], "village": "x" * 260_000}
    for n, answers in enumerate([large] * 300 + [{"camps": camps + ["other"]}] * 10):
        office.sync(3, [{"id": f"k{n}", "answers": answers}])
    fourth = [split("camps", "other", ["other", f"new-{camp}"]) for camp in camps]
    assert office.call(op="publish", edition=4, steps=fourth)["reply"] == "published"

    for name, where, count in [("slow", {"camps": "c9"}, 10), ("large", {}, 300)]:
        request = settlement(name, 4, "camps", "other", "new-c7", where=where)
        assert office.call(**request) == {"reply": "settled", "count": count, "skipped": []}
    assert office.call(op="unsettle", name="large") == {"reply": "unsettled", "count": 300, "skipped": []}


def main():
    server = start()
    try:
        for step in [fill, list_the_largest_page, follow_up_on_five_questions]:
            timed(step)

        request = settlement("s1", 2, "water0", "piped", "tap")
        edit(IDS[-1], village="Tal")
        server = kill_during(server, request, IDS[0])
        print(f"{count_flagged('water0')} were still flagged after the kill")
        settled = {"reply": "settled", "count": len(IDS) - 1, "skipped": IDS[-1:]}
        assert Device("office").call(**request) == settled and count_flagged("water0") == 1

        edit(IDS[-2], water0="well")
        server = kill_during(server, dict(op="unsettle", name="s1"), IDS[0])
        print(f"{count_flagged('water0')} were flagged again after the kill")
        unsettled = {"reply": "unsettled", "count": len(IDS) - 2, "skipped": [IDS[-2]]}
        assert Device("office").call(op="unsettle", name="s1") == unsettled
        assert Device("office").call(**request) == settled and count_flagged("water0") == len(IDS) - 1

        timed(settle_the_heaviest_records)
        server.terminate()
        assert server.wait(30) == 0, "the server didn't stop cleanly"
    finally:
        server.kill()


if __name__ == "__main__":
    main()
