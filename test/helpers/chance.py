"""A test's random choices, which are the same on each run, and a count of the cases that they gave."""
import collections
import random

dice = random.Random(1)
tally = collections.Counter()


def check_tally(cases, more_than):
    print(", ".join(f"{tally[case]} {case}" for case in cases))
    assert all(tally[case] > more_than for case in cases), "some kind of case came up too seldom to show anything"
