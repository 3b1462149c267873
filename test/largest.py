#!/usr/bin/env python3
"""Takes the built server through the largest catalog and the most repairs that it allows, and
checks that the unit survives a kill."""
from client import LONGEST_NOTE, Floor, call
from largest_catalog import LONGEST_NAME, MAX_REPAIRS, REMEDIES, SEEN, SYMPTOMS, TESTS, add_catalog


def rework(tester, repairer):
    """Every repair but the last fails on every symptom."""
    call(tester, "POST", "/units", {"serial": "A1", "model": "big", "symptoms": SEEN})
    for done in range(MAX_REPAIRS):
        suggestions = call(repairer, "POST", "/units/A1/claim")["suggestions"]
        assert len(suggestions) == len(REMEDIES) - done
        repair = {"remedy": suggestions[0]["remedy"], "note": LONGEST_NOTE}
        call(repairer, "POST", "/units/A1/repairs", repair)
        call(tester, "POST", "/units/A1/claim")
        is_last = done == MAX_REPAIRS - 1
        results = {"passed": TESTS} if is_last else {"passed": TESTS[50:], "symptoms": SEEN}
        call(tester, "POST", "/units/A1/results", {**results, "note": LONGEST_NOTE})
    return call(tester, "POST", "/units/A1/ship")


def pile_up_repairs(tester, repairer, engineer):
    """Each repair is chosen for one symptom, and also treats all those that await their retest."""
    call(tester, "POST", "/units", {"serial": "B1", "model": "piled", "symptoms": SEEN})
    for first in range(0, MAX_REPAIRS, len(SEEN)):
        call(repairer, "POST", "/units/B1/claim")
        for i, code in enumerate(REMEDIES[first : first + len(SEEN)]):
            remedy = {"name": LONGEST_NAME, "cost": 1, "treats": SEEN[: i + 1], "invalidates": []}
            call(engineer, "PUT", f"/models/piled/remedies/{code}", remedy)
            call(repairer, "POST", "/units/B1/repairs", {"remedy": code, "note": LONGEST_NOTE})
        call(tester, "POST", "/units/B1/claim")
        unit = call(tester, "POST", "/units/B1/results", {"symptoms": SEEN})

    assert unit["stage"] == "too_many_repairs"
    report = call(engineer, "GET", "/models/piled/report")["remedies"]
    failed = {line["remedy"]: line["failed"] for line in report}
    for i, code in enumerate(REMEDIES[:MAX_REPAIRS]):
        assert failed[code] == i % len(SEEN) + 1


def name_symptom(tester, repairer, engineer):
    """Each repair is named for a symptom that it doesn't treat, while all those that it does treat
    await their retest. Only the last remedy is ever suggested for the named one."""
    named, unused = SYMPTOMS[len(SEEN)], REMEDIES[MAX_REPAIRS : 2 * MAX_REPAIRS]
    spare = {"name": LONGEST_NAME, "cost": 1, "treats": [named], "invalidates": []}
    call(engineer, "PUT", f"/models/piled/remedies/{REMEDIES[-1]}", spare)
    call(tester, "POST", "/units", {"serial": "C1", "model": "piled", "symptoms": SEEN})
    for code in unused:
        is_first = code == unused[0]
        if not is_first:
            call(tester, "POST", "/units/C1/claim")
            unit = call(tester, "POST", "/units/C1/results", {"symptoms": [named]})
            assert [each["remedy"] for each in unit["suggestions"]] == REMEDIES[-1:]
        call(repairer, "POST", "/units/C1/claim")
        repair = {"remedy": code, "symptom": SEEN[0] if is_first else named, "note": LONGEST_NOTE}
        call(repairer, "POST", "/units/C1/repairs", repair)

    call(tester, "POST", "/units/C1/claim")
    assert call(tester, "POST", "/units/C1/results", {"passed": TESTS})["stage"] == "ready_to_ship"
    report = call(engineer, "GET", "/models/piled/report")["remedies"]
    totals = {line["remedy"]: (line["fixed"], line["failed"]) for line in report}
    assert [totals[code] for code in unused] == (
        [(len(SEEN), 0)] + [(len(SEEN), 1)] * (MAX_REPAIRS - 2) + [(len(SEEN) + 1, 0)]
    )


def main():
    with Floor() as floor:
        tester, repairer, engineer = floor.tester, floor.repairer, floor.engineer
        add_catalog(engineer, "big")
        add_catalog(engineer, "piled")
        pile_up_repairs(tester, repairer, engineer)
        name_symptom(tester, repairer, engineer)
        shipped = rework(tester, repairer)
        assert shipped["stage"] == "shipped"
        assert shipped["spent"] == MAX_REPAIRS * (1_000_000 + len(TESTS))

        floor.kill_and_restart()
        assert call(engineer, "GET", "/units/A1") == shipped
        assert len(call(engineer, "GET", "/units/A1/history")["events"]) == 2 * MAX_REPAIRS + 2
        assert len(call(engineer, "GET", "/models/big")["remedies"]) == len(REMEDIES)
        report = call(engineer, "GET", "/models/big/report")["remedies"]
        assert report[0]["fixed"] == len(SEEN)
        assert sum(line["failed"] for line in report) == (MAX_REPAIRS - 1) * len(SEEN)

        floor.stop_cleanly()


if __name__ == "__main__":
    main()
