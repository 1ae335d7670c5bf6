#!/usr/bin/env python3
"""Compares the page's rules with the real kernel, on random trees of real links.

Each tree is listed by a real tool. The page has to find just what's on the disk and say where every
link ends, and take a source for the entry that the kernel would move. Then it's asked for one move
after another, with repairs or without. Each time, its script for all the moves so far is run on the
tree as it was listed, and has to leave on the disk what was asked for, and what the page shows.
The first move's script is also run on a tree that has changed since, where it has to do no harm.
"""
import os
import tempfile

from helpers.chance import PARTS, check_tally, run_in_parts
from helpers.disk import ending, identities, lay_out, read_disk
from helpers.moves import RealTree, ask_each
from helpers.page import ask, ask_one, move
from helpers.scripts import run_in

TREES = 1000
TREES_BY_ROUND = [TREES, 300, 200, 100]  # Each round asks for one more move in this many.
CASES = [
    "links resolved",
    "moves refused",
    "scripts of several moves",
    "scripts stopped",
    "links repaired",
    "links left astray",
    "links left behind",
]


def check_guards(scratch):
    """A script changes nothing without ROOT, or if something that wasn't listed is in the way."""
    answer = ask_one("file\nlink -> file", move("/file", "/place"))
    top = f"{scratch}/guarded"
    os.mkdir(top)
    os.mknod(f"{top}/file")
    os.symlink("file", f"{top}/link")

    def changes_the_disk(folder, **variables):
        before = read_disk(top)
        run = run_in(folder, answer["script"], **variables)
        assert (run.returncode == 0) == (read_disk(top) != before), run.stderr
        return run.returncode == 0

    assert not changes_the_disk(top)
    for put_in_the_way, remove in [(os.mknod, os.unlink), (os.mkdir, os.rmdir), (broken_link, os.unlink)]:
        put_in_the_way(f"{top}/place")
        assert not changes_the_disk(scratch, ROOT=top)
        remove(f"{top}/place")
    assert changes_the_disk(scratch, ROOT=top) and ending(f"{top}/link") == f"{top}/place"


def check_surprises(scratch):
    """A script changes nothing if what it would touch isn't as it was listed."""
    answer = ask_one("lib/file\nlink -> lib/file", move("/lib/file", "/run/file"))
    as_listed = "mkdir -p outside top/lib; cd top; touch lib/file; ln -s lib/file link"
    for surprise, complaint in [
        ("rm link; echo precious > link", "./link isn't a link to lib/file"),
        ("ln -sfT newer link", "./link isn't a link to lib/file"),
        ("ln -s ../outside run", "./run is a link"),
        ("mv lib ../outside; ln -s ../outside/lib lib", "./lib is a link"),
        ("rm lib/file", "./lib/file is missing"),
    ]:
        folder = lay_out(scratch, as_listed, surprise)
        before = read_disk(folder)
        run = run_in(folder, answer["script"], ROOT="top")
        assert read_disk(folder) == before, f"the script went ahead after: {surprise}"
        assert (run.returncode, run.stderr) == (1, complaint + "\n"), run.stderr


def check_root(scratch):
    """ROOT names the folder that it does for the kernel, whatever the shell's cd would make of it."""
    answer = ask_one("file", move("/file", "/place"))
    twins = "mkdir -p top other/top; touch top/file other/top/file; ln -s ../top other/link"
    for variables in [{"ROOT": "top", "CDPATH": "other"}, {"ROOT": "other/link/../top"}]:
        folder = lay_out(scratch, twins)
        run_in(folder, answer["script"], **variables).check_returncode()
        assert [os.listdir(f"{folder}/{top}") for top in ["top", "other/top"]] == [["place"], ["file"]], variables


def check_swap(scratch):
    """Run once, a script that swaps two files does so, and leaves nothing else in the tree."""
    answer = ask_one("a\nb", move("/a", "/t"), move("/b", "/a"), move("/t", "/b"))
    top = tempfile.mkdtemp(dir=scratch)
    a, b = f"{top}/a", f"{top}/b"
    os.mknod(a)
    os.mknod(b)
    before = identities(top)
    run_in(scratch, answer["script"], ROOT=top).check_returncode()
    assert identities(top) == {a: before[b], b: before[a]}


def broken_link(path):
    os.symlink("nowhere", path)


def check_random(scratch):
    trees = [RealTree(f"{scratch}/{number}/top") for number in range(TREES // PARTS)]
    answers = ask([tree.question(sources=tree.sources) for tree in trees])
    for tree, answer in zip(trees, answers, strict=True):
        tree.check_reading(answer, f"{scratch}/spare")

    for count in TREES_BY_ROUND:
        trees = trees[:count // PARTS]
        requests = [tree.random_move() for tree in trees]
        for tree, request, answer in zip(trees, requests, ask_each(trees, requests), strict=True):
            tree.check_move(request, answer)


def main(scratch):
    run_in_parts(check_random)
    check_guards(scratch)
    check_surprises(scratch)
    check_root(scratch)
    check_swap(scratch)
    check_tally(CASES, more_than=TREES / 4)


if __name__ == "__main__":
    with tempfile.TemporaryDirectory() as folder:
        main(os.path.realpath(folder))
