#!/usr/bin/env python3
"""Runs the built server at its largest sizes, with many tablets at once, and through a kill."""
import time
from concurrent.futures import ThreadPoolExecutor

from harness import TABLETS, Device, add, returned, split, start, timed

QUESTIONS = [f"q{n}" for n in range(1000)]
VILLAGES = [f"village-{n}" for n in range(5000)]
NEWEST = 50
MAX_LINE = 4 << 20


def publish_a_long_chain():
    office = Device("office")
    first = [add(name, "choice", choices=["yes", "no1"]) for name in QUESTIONS]
    first += [add("villages", "choice", list=True, choices=VILLAGES), add("ages", "integer", list=True)]
    first += [add(name, "integer") for name in TABLETS]
    assert office.call(op="publish", edition=1, steps=first)["reply"] == "published"
    for edition in range(2, NEWEST + 1):
        steps = [
            {"step": "rename_choice", "question": name, "choice": f"no{edition - 1}", "to": f"no{edition}"}
            for name in QUESTIONS[:600]
        ]
        steps.append(split("villages", VILLAGES[edition], [f"north-{edition}", f"south-{edition}"]))
        reply = office.call(op="publish", edition=edition, steps=steps)
        assert reply["reply"] == "published", reply

    too_many = [add("more", "choice", choices=[f"{n}" for n in range(400_000)])]
    assert office.call(op="publish", edition=NEWEST + 1, steps=too_many)["reason"] == "too_large"
    assert len(office.call(op="form", edition=1)["questions"]) == len(first)


def edit_the_largest_record():
    tablet = Device(TABLETS[0])
    answers = {"villages": VILLAGES, "ages": [4] * 4000, **{name: "no1" for name in QUESTIONS}}
    [old] = tablet.sync(1, [{"id": "large", "answers": answers}])
    assert old["answers"] == answers

    new = tablet.call(op="fetch", edition=NEWEST, id="large")
    assert new["answers"]["q0"] == f"no{NEWEST}" and len(new["flags"][0]["given"]) == NEWEST - 1
    assert tablet.sync(NEWEST, [returned(new)])[0]["version"] == new["version"]
    tablet.sync(NEWEST, [returned(new, villages=["north-2"])])
    assert len(tablet.call(op="fetch", edition=1, id="large")["answers"]["villages"]) == NEWEST - 1

    [refused] = tablet.sync(1, [{"id": "huge", "answers": {"ages": [1] * (MAX_LINE // 2 - 100)}}])
    assert refused["reason"] == "too_large"
    assert tablet.call(op="fetch", edition=1, id="x" * MAX_LINE)["reason"] == "too_large"


def sync_many_tablets():
    def visit(number):
        name, edition = TABLETS[number], 1 + 2 * number
        answers = {question: f"no{edition}" for question in QUESTIONS[:100]}
        records = [{"id": f"{name}-{n}", "answers": answers} for n in range(100)]
        replies = Device(name).sync(edition, records + [{"id": "shared", "answers": {name: number}}])
        assert [reply["reply"] for reply in replies] == ["merged"] * 101

    with ThreadPoolExecutor(len(TABLETS)) as pool:
        list(pool.map(visit, range(len(TABLETS))))


def read_everything():
    records = {record["id"]: record for record in Device("office").sync(NEWEST, limit=10_000)}
    assert len(records) == 100 * len(TABLETS) + 2
    assert records["shared"]["answers"] == {name: number for number, name in enumerate(TABLETS)}
    assert records["tablet-3-7"]["answers"] == {name: f"no{NEWEST}" for name in QUESTIONS[:100]}


def fetch_a_large_part():
    """Its `only` nearly fills a line, and has far more questions than a version could spell out."""
    only = QUESTIONS[::2] * 1200
    part = Device(TABLETS[3]).call(op="fetch", edition=1, id="large", only=only)
    assert part["answers"] == {name: "no1" for name in only} and len(part["version"]) <= 100
    assert len(Device(TABLETS[3]).sync(NEWEST, only=only, limit=10_000)) == 100 * len(TABLETS) + 2
    return part


def edit_a_large_part(part):
    tablet = Device(TABLETS[3])
    before = tablet.call(op="fetch", edition=1, id="large")
    [after] = tablet.sync(1, [returned(part, q998="yes")])
    assert after["answers"] == {**before["answers"], "q998": "yes"} and after["flags"] == before["flags"]


def split_other_many_times():
    """Each new choice is split from `other`, as README.md advises."""
    office = Device("office")
    older, newer = NEWEST + 1, NEWEST + 2
    camps = [f"c{n}" for n in range(5000)]
    splits = [split("camp", "other", ["other", camp]) for camp in camps]
    for edition, steps in [(older, [add("camp", "choice", choices=["other"])]), (newer, splits)]:
        reply = office.call(op="publish", edition=edition, steps=steps)
        assert reply["reply"] == "published", reply

    began = time.monotonic()
    for n in range(50):
        office.sync(older, [{"id": f"camp-{n}", "answers": {"camp": "other"}}])
        [flag] = office.call(op="fetch", edition=newer, id=f"camp-{n}")["flags"]
        assert flag["could_be"] == sorted(camps + ["other"])
        assert time.monotonic() - began < 30, f"only {n} records were synced in 30 s"


def correct_the_largest_record():
    tablet = Device(TABLETS[1])
    answers = {"villages": VILLAGES, "ages": [4] * 4000, **{name: "no1" for name in QUESTIONS}}
    [first] = tablet.sync(1, [{"id": "numbered", "answers": answers}])
    other = {"villages": VILLAGES[1:], "ages": [5] * 4000, **{name: "yes" for name in QUESTIONS}}
    for send, changes in enumerate([other, {}] * 5, 1):
        [reply] = tablet.sync(1, [{**returned(first, **changes), "send": send}])
        assert reply["answers"].keys() == answers.keys()
        assert all(flag["flag"] == "ambiguous" for flag in reply["flags"])
    assert sorted(reply["answers"].pop("villages")) == sorted(answers.pop("villages"))
    assert reply["answers"] == answers

    [refused] = tablet.sync(1, [{"id": "huge", "send": 1, "answers": {"ages": [1] * (MAX_LINE // 2 - 100)}}])
    assert refused["reason"] == "too_large"


def change_the_largest_record_late():
    """The office picks a half of each village that was split, while the others hold old copies."""
    office, old, new = Device("office"), Device(TABLETS[4]), Device(TABLETS[5])
    [first] = old.sync(1, [{"id": "late", "answers": {"villages": VILLAGES, "ages": [4] * 4000}}])
    second = new.call(op="fetch", edition=NEWEST, id="late")
    norths = [f"north-{edition}" for edition in range(2, NEWEST + 1)]
    [picked] = office.sync(NEWEST, [returned(second, villages=second["answers"]["villages"] + norths)])
    assert not picked["flags"]

    old.sync(1, [{**returned(first, villages=[], ages=[5] * 4000), "send": 1}])
    old.sync(1, [{**returned(first, villages=[]), "send": 2}])
    dismissal = [{"flag": "ambiguous", "question": "villages"}]
    [last] = new.sync(NEWEST, [{**returned(second, villages=[]), "dismiss": dismissal}])
    assert last["answers"] == picked["answers"]
    assert [(flag["device"], flag["sent"]) for flag in last["flags"]] == [(name, []) for name in TABLETS[4:6]]


def refuse_a_line_of_bad_records():
    count = MAX_LINE // 2 - 100
    tablet = Device(TABLETS[2])
    tablet.send(op="sync", edition=1, limit=0, records=[0] * count + [{"id": "last", "answers": {}}])
    assert all(b'"bad_record"' in tablet.stream.readline() for _ in range(count))
    assert [tablet.read()["reply"] for _ in range(2)] == ["merged", "synced"]


def main():
    server = start()
    try:
        for step in [publish_a_long_chain, edit_the_largest_record, sync_many_tablets]:
            timed(step)
        part = timed(fetch_a_large_part)
        server.kill()
        server.wait()
        server = start()
        timed(read_everything)
        edit_a_large_part(part)
        for step in [
            split_other_many_times, correct_the_largest_record, change_the_largest_record_late,
            refuse_a_line_of_bad_records,
        ]:
            timed(step)
        server.terminate()
        assert server.wait(30) == 0, "the server didn't stop cleanly"
    finally:
        server.kill()


if __name__ == "__main__":
    main()
