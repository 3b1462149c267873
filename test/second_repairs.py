#!/usr/bin/env python3
"""Gives one symptom the most repairs that the largest catalog allows, all before its retest, and
edits that catalog with an ETag from before a kill."""
from client import LONGEST_NOTE, Floor, call, etag_of
from largest_catalog import MAX_REPAIRS, REMEDIES, SEEN, TESTS, add_catalog


def repair_before_retest(tester, repairer, engineer):
    used = REMEDIES[:MAX_REPAIRS]
    call(tester, "POST", "/units", {"serial": "A1", "model": "big", "symptoms": SEEN})
    for code in used:
        call(repairer, "POST", "/units/A1/claim")
        repair = {"remedy": code, "symptom": SEEN[0], "note": LONGEST_NOTE}
        assert call(repairer, "POST", "/units/A1/repairs", repair)["stage"] == "needs_tests"

    call(tester, "POST", "/units/A1/claim")
    unit = call(tester, "POST", "/units/A1/results", {"passed": TESTS})
    assert unit["spent"] == MAX_REPAIRS * 1_000_000 + len(TESTS)
    report = call(engineer, "GET", "/models/big/report")["remedies"]
    fixed = {line["remedy"]: line["fixed"] for line in report}
    assert [fixed[code] for code in used] == [len(SEEN)] * MAX_REPAIRS


def main():
    with Floor() as floor:
        tester, repairer, engineer = floor.tester, floor.repairer, floor.engineer
        add_catalog(engineer, "big")
        etag = etag_of(engineer, "/models/big")
        repair_before_retest(tester, repairer, engineer)

        floor.kill_and_restart()
        call(engineer, "PUT", f"/models/big/tests/{TESTS[0]}", {"name": "Dearer", "cost": 2}, etag)
        assert etag_of(engineer, "/models/big") != etag


if __name__ == "__main__":
    main()
