#!/usr/bin/env python3
"""Compares the page's merges with a plain model that asks the real kernel, and runs their scripts.

Each random tree gets a merge, an ordinary move and another merge. The page has to list just the
conflicts, folders and dropped links that the model finds on the disk. Its script has to leave the
tree that the page shows, with nothing lost, and has to do no harm on a tree that has changed.
"""
import os
import tempfile

from helpers.chance import PARTS, check_tally, run_in_parts
from helpers.disk import entries_from, identities, lay_out, paths_in
from helpers.merges import check_merge, random_merge
from helpers.moves import RealTree, ask_each
from helpers.page import ask_one, merge
from helpers.scripts import run_in
from helpers.tangles import grow_twins

TREES = 400
CASES = [
    "merges made",
    "merges refused",
    "conflicts",
    "inner folders merged",
    "links dropped from the source",
    "links dropped from the destination",
    "links dropped for a link",
    "links repaired in merges",
    "links left astray in merges",
    "scripts stopped by an unlisted name",
]


def check_surprises(scratch):
    """A script gives the tree that the page shows, or changes nothing if the disk isn't as listed."""
    listing = "bin/less\nusr/bin/less -> /bin/less\nbin/rc -> ../etc/rc\netc/rc\nusr/etc/rc"
    answer = ask_one(listing, merge("/bin", "/usr/bin", leaves_link=True))
    as_listed = """mkdir -p bin etc usr/bin usr/etc; touch bin/less etc/rc usr/etc/rc
        ln -s /bin/less usr/bin/less; ln -s ../etc/rc bin/rc"""
    for surprise, complaint in [
        ("true", None),
        ("touch bin/.extra", "./bin/.extra isn't in the listing"),
        ("touch usr/bin/rc", "./usr/bin/rc is in the way"),
        ("rm usr/bin/less; echo precious > usr/bin/less", "./usr/bin/less isn't a link to /bin/less"),
        ("ln -sfT more usr/bin/less", "./usr/bin/less isn't a link to /bin/less"),
        ("rm bin/less", "./bin/less is missing"),
        ("rm bin/less; ln -s ../usr/bin/less bin/less", "./bin/less is a link"),
        ("rm -r usr/bin; touch usr/bin", "./usr/bin isn't a folder"),
        ("rm -r bin; ln -s usr/bin bin", "./bin is a link"),
    ]:
        top = lay_out(scratch, as_listed, surprise)
        before = identities(top)
        run = run_in(scratch, answer["script"], ROOT=top)
        if complaint:
            assert identities(top) == before, f"the script went ahead after: {surprise}"
            assert (run.returncode, run.stderr) == (1, complaint + "\n"), run.stderr
        else:
            assert run.returncode == 0 and entries_from(top) == answer["entries"], run.stderr
            assert identities(top)[f"{top}/usr/bin/less"] == before[f"{top}/bin/less"]


def check_random(scratch):
    trees = [RealTree(f"{scratch}/{number}/top", grow_twins) for number in range(TREES // PARTS)]
    for is_merge in [True, False, True]:
        trees = [tree for tree in trees if paths_in(tree.top)]
        requests = [random_merge(tree.top) if is_merge else tree.random_move() for tree in trees]
        for tree, request, answer in zip(trees, requests, ask_each(trees, requests), strict=True):
            (check_merge if is_merge else RealTree.check_move)(tree, request, answer)


def main(scratch):
    run_in_parts(check_random)
    check_surprises(scratch)
    check_tally(CASES, more_than=TREES / 10)


if __name__ == "__main__":
    with tempfile.TemporaryDirectory() as folder:
        main(os.path.realpath(folder))
