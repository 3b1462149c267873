"""The largest catalog that the server allows, for the scripts beside this file."""
from client import call

TESTS = [f"test-{i}" for i in range(100)]
SYMPTOMS = [f"symptom-{i}" for i in range(1000)]
REMEDIES = [f"remedy-{i}" for i in range(500)]
SEEN = SYMPTOMS[:50]
MAX_REPAIRS = 100
LONGEST_NAME = "镜" * 100


def add_catalog(engineer, model):
    def put(path, **fields):
        call(engineer, "PUT", f"/models/{model}{path}", {"name": LONGEST_NAME, **fields})

    put("", budget=1_000_000_000, max_repairs=MAX_REPAIRS)
    for test in TESTS:
        put(f"/tests/{test}", cost=1)
    for i, symptom in enumerate(SYMPTOMS):
        put(f"/symptoms/{symptom}", test=TESTS[i % len(TESTS)])
    for remedy in REMEDIES:
        put(f"/remedies/{remedy}", cost=1_000_000, treats=SEEN, invalidates=TESTS)
