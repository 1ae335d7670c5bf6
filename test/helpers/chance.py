"""A test's random choices, which are the same on each run, and a count of the cases that they gave."""
import collections
import concurrent.futures
import os
import random
import tempfile

PARTS = 4
dice = random.Random(1)
tally = collections.Counter()


def run_in_parts(check):
    """Calls `check` in several processes at once, each with its own folder and dice, and adds up their tallies."""
    with concurrent.futures.ProcessPoolExecutor(PARTS) as pool:
        tallies = list(pool.map(run_part, [check] * PARTS, range(1, PARTS + 1)))
    for counts in tallies:
        tally.update(counts)


def run_part(check, seed):
    dice.seed(seed)
    tally.clear()
    with tempfile.TemporaryDirectory() as folder:
        check(os.path.realpath(folder))
    return tally


def check_tally(cases, more_than):
    print(", ".join(f"{tally[case]} {case}" for case in cases))
    assert all(tally[case] > more_than for case in cases), "some kind of case came up too seldom to show anything"
