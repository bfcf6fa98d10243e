#!/usr/bin/env python3
"""Checks the promise of three minutes on every mix of what's known to slow the search.

The longest season is the slowest, so the hut is open all year. Run it with the built program's path
in PROGRAM. It takes about ten minutes on four cores.
"""
import itertools, sys, time
from concurrent.futures import ProcessPoolExecutor
from pathlib import Path

sys.path.insert(0, str(Path(__file__).resolve().parents[1] / "test"))
import all_year

# The demand is met by most designs, by some, by few or by none.
CHOICES = {
    "times": [1, 4, 8, 30],
    "dry_year": [False, True],
    "mixed": [False, True],
    "daily": [False, True],
}


def check(options):
    project = all_year.make(**options)
    started = time.monotonic()
    ended = all_year.run(project)
    print(options, f"took {time.monotonic() - started:.0f} s", flush=True)
    assert ended.returncode == (1 if options["times"] == 30 else 0), ended.stderr.decode()


if __name__ == "__main__":
    mixes = [dict(zip(CHOICES, mix)) for mix in itertools.product(*CHOICES.values())]
    with ProcessPoolExecutor() as pool:
        list(pool.map(check, mixes))
