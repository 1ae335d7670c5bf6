#!/usr/bin/env python3
"""Skips some of the repairs of moves and merges, and runs their scripts on random trees of real links.

Each tree gets a merge and then two moves. Besides all that's checked of any move or merge, the disk
has to be as it would be with every repair, but for the old targets of the skipped links, and for
each repair whose proposed target the kernel finds to miss its file.
"""
import os
import shlex
import tempfile

from helpers.chance import PARTS, check_tally, dice, run_in_parts, tally
from helpers.disk import ending, entries_from, lay_out, paths_in, read_disk
from helpers.merges import check_merge, random_merge
from helpers.moves import RealTree, ask_each, carried
from helpers.page import ask_one, move
from helpers.scripts import run_in
from helpers.tangles import grow_twins

TREES = 300
CASES = [
    "repairs skipped in moves",
    "repairs skipped in merges",
    "repairs made beside them",
    "repairs that went round them",
    "skipped links that moved",
    "other links left astray",
]


def grow_chains(top):
    """Adds links that go by way of other links, since few repairs would need another by chance."""
    paths = grow_twins(top)
    working = [path for path in paths if os.path.islink(path) and ending(path).startswith(top)]
    for number, link in enumerate(working):
        names = sorted(os.listdir(link)) if os.path.isdir(link) else []
        onward = dice.choice(["", *(f"/{name}" for name in names)])
        os.symlink(dice.choice([link, os.path.relpath(link, top)]) + onward, f"{top}/via{number}")
        paths.append(f"{top}/via{number}")
    return paths


def repairs(tree, answer):
    """Gives the links that the last move repairs, with where each one then is."""
    if len(answer["made"]) == len(tree.moves):
        return {}
    made, (entries, links) = answer["made"][-1], read_disk(tree.top)
    dropped = [link for link, _ in (answer.get("last_merge") or {"dropped": []})["dropped"]]
    places = {link: carried(link, made["from"], made["to"]) for link in links if link not in dropped}
    return {link: place for link, place in places.items() if answer["entries"][place] != entries[link]}


def checks_of(link, answer):
    lines = answer["script"].split("\n\n")[1].splitlines()
    return [words for words in map(shlex.split, lines) if words[0] == "linked" and words[-1] == f".{link}"]


def ending_with(link, text):
    """Where a link would end if it were as this text describes it."""
    os.rename(link, link + "~")
    os.symlink(text.removeprefix("link to "), link)
    end = ending(link)
    os.rename(link + "~", link)
    return end


def check_skips(tree, request, answer, with_all, with_none):
    places, (old_entries, _) = repairs(tree, with_all), read_disk(tree.top)
    skipped, is_merge = request["skipped"], request.get("is_merge")
    (check_merge if is_merge else RealTree.check_move)(tree, request, answer)
    if not skipped:
        return

    context = f"{tree.listing}{tree.moves}\n{answer['script']}"
    expected = with_all["entries"] | {places[link]: old_entries[link] for link in skipped}
    ticked = [place for link, place in places.items() if link not in skipped]
    for path, text in read_disk(tree.top)[0].items() - expected.items():
        assert path in ticked and ending(path) != ending_with(path, expected[path]), context
        assert text.startswith("link to /") == expected[path].startswith("link to /"), context
        tally["repairs that went round them"] += 1
    for link in skipped:
        assert checks_of(link, answer) == checks_of(link, with_none), context

    tally[f"repairs skipped in {'merges' if is_merge else 'moves'}"] += len(skipped)
    tally["repairs made beside them"] += len(places) - len(skipped)
    tally["skipped links that moved"] += sum(places[link] != link for link in skipped)
    tally["other links left astray"] += answer["made"][-1]["left_astray"] > len(skipped)


def check_missing_home(scratch):
    """A script gives the tree that the page shows, whether or not a skipped link is on the disk."""
    listing = """opt/app/run
        opt/app/doc/
        usr/bin/app -> /opt/app/run
        usr/share/app -> ../../opt/app/doc
        home/ada/go -> /opt/app/run"""
    answer = ask_one(listing, move("/opt/app", "/usr/lib/app", skipped=["/home/ada/go"]))
    assert answer["entries"]["/home/ada/go"] == "link to /opt/app/run"
    without_home = """mkdir -p opt/app/doc usr/bin usr/share; touch opt/app/run
        ln -s /opt/app/run usr/bin/app; ln -s ../../opt/app/doc usr/share/app"""
    for has_home in [True, False]:
        home = "mkdir -p home/ada; ln -s /opt/app/run home/ada/go" if has_home else "true"
        top = lay_out(scratch, without_home, home)
        run_in(scratch, answer["script"], ROOT=top).check_returncode()
        shown = {path: text for path, text in answer["entries"].items() if has_home or "/home" not in path}
        assert entries_from(top) == shown, entries_from(top)


def check_detour(scratch):
    """A script gives the tree that the page shows, with a repair that goes round a skipped link."""
    listing = "opt/app/2.0/run\nopt/app/current -> /opt/app/2.0\nusr/bin/app -> /opt/app/current/run"
    answer = ask_one(listing, move("/opt/app", "/usr/lib/app", skipped=["/opt/app/current"]))
    assert answer["endings"]["/usr/bin/app"] == "/usr/lib/app/2.0/run"
    as_listed = """mkdir -p opt/app/2.0 usr/bin; touch opt/app/2.0/run
        ln -s /opt/app/2.0 opt/app/current; ln -s /opt/app/current/run usr/bin/app"""
    top = lay_out(scratch, as_listed)
    run_in(scratch, answer["script"], ROOT=top).check_returncode()
    assert entries_from(top) == answer["entries"], entries_from(top)


def most_repairs(trees, is_merge):
    """Most random moves need no repair, so this gives each tree the best of a few, with its answer."""
    rounds = []
    for _ in range(4):
        requests = [random_merge(tree.top) if is_merge else tree.random_move() for tree in trees]
        requests = [request | {"with_repairs": True} for request in requests]
        rounds.append(zip(requests, ask_each(trees, requests)))
    return [max(pairs, key=lambda pair: len(repairs(tree, pair[1]))) for tree, *pairs in zip(trees, *rounds)]


def check_random(scratch):
    trees = [RealTree(f"{scratch}/{number}/top", grow_chains) for number in range(TREES // PARTS)]
    for is_merge in [True, False, False]:
        trees = [tree for tree in trees if paths_in(tree.top)]
        requests, with_all = zip(*most_repairs(trees, is_merge))
        with_none = ask_each(trees, [request | {"with_repairs": False} for request in requests])
        for tree, request, answer in zip(trees, requests, with_all):
            request["skipped"] = [link for link in repairs(tree, answer) if dice.random() < 0.5]
        for case in zip(trees, requests, ask_each(trees, requests), with_all, with_none, strict=True):
            check_skips(*case)


def main(scratch):
    run_in_parts(check_random)
    check_missing_home(scratch)
    check_detour(scratch)
    check_tally(CASES, more_than=TREES / 10)


if __name__ == "__main__":
    with tempfile.TemporaryDirectory() as folder:
        main(os.path.realpath(folder))
