#!/usr/bin/env python3
"""Gives a unit the most repairs that the largest catalog allows, withdraws every entry, and receives
it again after a kill."""
from client import LONGEST_NOTE, Floor, call
from largest_catalog import MAX_REPAIRS, REMEDIES, SEEN, TESTS, add_catalog

ARRIVAL = {"serial": "A1", "model": "big", "symptoms": SEEN, "note": LONGEST_NOTE}
ENTRIES = 1 + 2 * MAX_REPAIRS


def fail_every_repair(tester, repairer):
    for remedy in REMEDIES[:MAX_REPAIRS]:
        call(repairer, "POST", "/units/A1/claim")
        call(repairer, "POST", "/units/A1/repairs", {"remedy": remedy, "note": LONGEST_NOTE})
        call(tester, "POST", "/units/A1/claim")
        results = {"passed": TESTS[50:], "symptoms": SEEN, "note": LONGEST_NOTE}
        unit = call(tester, "POST", "/units/A1/results", results)
    assert unit["stage"] == "too_many_repairs"


def main():
    with Floor() as floor:
        tester, repairer, engineer = floor.tester, floor.repairer, floor.engineer
        add_catalog(engineer, "big")
        unused = call(engineer, "GET", "/models/big/report")
        first = call(tester, "POST", "/units", ARRIVAL)
        fail_every_repair(tester, repairer)
        for entry in range(ENTRIES, 0, -1):
            mistake = {"entry": entry, "note": LONGEST_NOTE}
            unit = call(engineer, "POST", "/units/A1/withdraw", mistake)
            assert unit["repairs"] == (entry - 1) // 2
        assert unit["stage"] == "withdrawn"

        floor.kill_and_restart()
        assert call(engineer, "GET", "/models/big/report") == unused
        second = call(tester, "POST", "/units", ARRIVAL)
        assert {**second, "received_at": first["received_at"]} == first
        events = call(engineer, "GET", "/units/A1/history")["events"]
        assert [e["is_withdrawn"] for e in events] == [True] * ENTRIES + [False] * (ENTRIES + 1)
        assert sum(event["cost"] for event in events) == 0


if __name__ == "__main__":
    main()
