#!/usr/bin/env python3
"""Checks that the admin can dismiss a tester who has claimed more units than the store can write in
one change, which is 64 MiB."""
from concurrent.futures import ThreadPoolExecutor

from client import LONGEST_NOTE, Floor, call, connect

TESTS = [f"test-{i}".ljust(40, "x") for i in range(100)]
SERIALS = [f"A{i}" for i in range(12_000)]  # of about 6 KB each


def hoard(tester, serial):
    arrival = {"serial": serial, "model": "big", "passed": TESTS, "note": LONGEST_NOTE}
    call(tester, "POST", "/units", arrival)
    call(tester, "POST", f"/units/{serial}/claim")


def holders(reader):
    found, cursor = [], ""
    while cursor is not None:
        page = call(reader, "GET", f"/queues/shipping?limit=200&from={cursor}")
        found += [unit["claimed_by"] for unit in page["items"]]
        cursor = page["next"]
    return found


def main():
    with Floor() as floor:
        admin, tester, engineer = floor.admin, floor.tester, floor.engineer
        call(engineer, "PUT", "/models/big", {"name": "Big", "budget": 1, "max_repairs": 1})
        for test in TESTS:
            call(engineer, "PUT", f"/models/big/tests/{test}", {"name": "A test", "cost": 1})
        with ThreadPoolExecutor(8, initializer=connect) as pool:
            list(pool.map(lambda serial: hoard(tester, serial), SERIALS))

        connect()  # The first connection may have been idle for too long.
        assert holders(engineer) == ["tester"] * len(SERIALS)
        [person] = [p for p in call(admin, "GET", "/people")["items"] if p["name"] == "tester"]
        call(admin, "DELETE", f"/people/{person['id']}")

        floor.kill_and_restart()
        assert holders(engineer) == [None] * len(SERIALS)


if __name__ == "__main__":
    main()
