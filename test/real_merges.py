#!/usr/bin/env python3
"""Compares the page's merges with a plain model that asks the real kernel, and runs their scripts.

Each random tree gets a merge, an ordinary move and another merge. The page has to list just the
conflicts, folders and dropped links that the model finds on the disk. Its script has to leave the
tree that the page shows, with nothing lost, and has to do no harm on a tree that has changed.
"""
import os
import shutil
import subprocess
import tempfile

from real_links import (
    RealTree, ask, carried, dice, ending, grow_tree, identities, is_as_asked, paths_in, read_disk, run_in,
    run_script,
)

TREES = 400
CASES = [
    "merges made",
    "merges refused",
    "conflicts",
    "inner folders merged",
    "links dropped from the source",
    "links dropped from the destination",
    "links dropped for a link",
    "links repaired",
    "links left astray",
    "scripts stopped by an unlisted name",
]
UNLISTED = ["extra", ".extra", "..extra", "...", "*", ".[!.]*", "my", "lib", "new\nline"]
tally = dict.fromkeys(CASES, 0)


def is_real_folder(path):
    return os.path.isdir(path) and not os.path.islink(path)


def grow_twins(top):
    """Adds links that are named like an entry elsewhere, and lead to it or to where it ends."""
    paths = grow_tree(top)
    for _ in range(12):
        folder, twin = dice.choice([top, *filter(is_real_folder, paths)]), dice.choice(paths)
        link, goal = f"{folder}/{os.path.basename(twin)}", dice.choice([twin, twin, ending(twin)])
        if goal.startswith(top + "/") and not os.path.lexists(link):
            os.symlink(dice.choice([goal, os.path.relpath(goal, folder)]), link)
            paths.append(link)
    return paths


def follows(link, other):
    """Whether a working link stops working when another is taken away."""
    os.rename(other, other + "~")
    works = os.path.exists(link)
    os.rename(other + "~", other)
    return not works


def plan(source, to):
    """What the rules make of the disk, or None if the merge is refused outright."""
    destination = os.path.realpath(to)
    if not is_real_folder(source) or not os.path.isdir(to) or (destination + "/").startswith(source + "/"):
        return None
    found = {"conflicts": [], "folders": [], "dropped": [], "moved": []}

    def merge(folder, into):
        found["folders"].append([folder, into])
        for name in os.listdir(folder):
            ours, theirs = f"{folder}/{name}", f"{into}/{name}"
            if not os.path.lexists(theirs):
                found["moved"].append(ours)
            elif (source + "/").startswith(theirs + "/"):
                found["conflicts"].append([ours, theirs])
            elif is_real_folder(ours) and is_real_folder(theirs):
                merge(ours, theirs)
            elif not os.path.exists(ours) or ending(ours) != ending(theirs):
                found["conflicts"].append([ours, theirs])
            elif not os.path.islink(ours) or os.path.islink(theirs) and follows(theirs, ours):
                found["dropped"].append([theirs, ours])
                found["moved"].append(ours)
            else:
                found["dropped"].append([ours, theirs])

    merge(source, destination)
    is_blocked = bool(found["conflicts"])
    return {key: sorted(paths) if is_blocked == (key == "conflicts") else [] for key, paths in found.items()}


def random_merge(top):
    """Most random merges are refused or dull, so this usually picks the best of many."""
    def interest(request):
        found = plan(request["from"], request["to"])
        return len(found["folders"]) + len(found["dropped"]) if found else 0

    paths = paths_in(top)
    places = [top] + [path for path in paths if not os.path.exists(path) or ending(path).startswith(top)]
    if dice.random() < 0.9:
        paths, places = list(filter(is_real_folder, paths)) or paths, list(filter(os.path.isdir, places))
    requests = [
        {
            "from": dice.choice(paths),
            "to": dice.choice(places),
            "leaves_link": dice.random() < 0.4,
            "with_repairs": dice.random() < 0.6,
            "is_merge": True,
        }
        for _ in range(dice.choice([1, 60, 60, 60]))
    ]
    return max(requests, key=interest)


def check_unlisted(tree, script, found):
    tree.restore()
    extra = f"{dice.choice(found['folders'])[0]}/{dice.choice(UNLISTED)}"
    dice.choice([os.mknod, os.mkdir, lambda path: os.symlink("nowhere", path)])(extra)
    before = identities(tree.top)
    run = run_script(script, tree.top)
    assert (run.returncode, run.stderr) == (1, f".{extra} isn't in the listing\n"), run.stderr + script
    assert identities(tree.top) == before, script
    tally["scripts stopped by an unlisted name"] += 1


def check_merge(tree, request, answer):
    source, script = request["from"], answer["script"]
    context = f"{tree.listing}{tree.moves}\n{request}\n{script}"
    found = plan(source, request["to"])
    assert answer.get("last_merge") == found, f"{context}\n{answer.get('last_merge')}\n{found}"
    is_made = bool(found and found["folders"])
    assert len(answer["made"]) == len(tree.moves) + is_made, context
    if not is_made:
        tally["merges refused"] += 1
        tally["conflicts"] += len(found["conflicts"]) if found else 0
        return

    destination = found["folders"][0][1]
    old_entries, old_endings = read_disk(tree.top)
    tree.moves.append(request)
    tree.renames += [(path, carried(path, source, destination)) for path in found["moved"]]
    tree.renames += [(folder, None) for folder, _ in found["folders"]]
    if len(tree.moves) == 1:
        check_unlisted(tree, script, found)
        tree.check_disturbed(script, emptied=[folder for folder, _ in found["folders"]])
    tree.run_from_start(script)
    tree.check_shown(answer)
    entries, _ = read_disk(tree.top)
    if len(tree.moves) == 1:
        assert run_script(script, tree.top).returncode == 1 and read_disk(tree.top)[0] == entries, context

    def now(path):
        return carried(path, source, destination)

    dropped = [link for link, _ in found["dropped"]]
    assert set(entries) == {*map(now, old_entries), *[source] * request["leaves_link"]} - {tree.top}, context
    if request["leaves_link"]:
        assert os.readlink(source) == os.path.relpath(destination, os.path.dirname(source)), context

    kept = [path for path in old_entries if path not in dropped and now(path) != tree.top]
    retargeted = [path for path in kept if entries[now(path)] != old_entries[path]]
    worked = [link for link, end in old_endings.items() if end.startswith("/")]
    astray = [link for link in worked if ending(now(link)) != now(old_endings[link])]
    assert set(retargeted) <= set(worked), context
    assert is_as_asked(request, retargeted, astray), f"{context}\n{astray}\n{retargeted}"
    left_astray = len(set(astray) - set(dropped))
    summary = {"from": source, "to": destination, "repaired": len(retargeted), "left_astray": left_astray}
    assert answer["made"][-1] == summary, f"{context}\n{answer['made'][-1]}\n{summary}"

    tally["merges made"] += 1
    tally["inner folders merged"] += len(found["folders"]) - 1
    tally["links repaired"] += len(retargeted)
    tally["links left astray"] += left_astray
    for link, heir in found["dropped"]:
        tally[f"links dropped from the {'destination' if now(link) == link else 'source'}"] += 1
        tally["links dropped for a link"] += heir in old_endings


def check_surprises(scratch):
    """A script gives the tree that the page shows, or changes nothing if the disk isn't as listed."""
    listing = "bin/less\nusr/bin/less -> /bin/less\nbin/rc -> ../etc/rc\netc/rc\nusr/etc/rc"
    merge = {"from": "/bin", "to": "/usr/bin", "leaves_link": True, "with_repairs": True, "is_merge": True}
    [answer] = ask([{"listing": listing, "moves": [merge], "sources": []}])
    as_listed = """mkdir -p bin etc usr/bin usr/etc; touch bin/less etc/rc usr/etc/rc
        ln -s /bin/less usr/bin/less; ln -s ../etc/rc bin/rc"""
    for surprise, complaint in [
        ("true", None),
        ("touch bin/.extra", "./bin/.extra isn't in the listing"),
        ("touch usr/bin/rc", "./usr/bin/rc is in the way"),
        ("rm usr/bin/less; echo precious > usr/bin/less", "./usr/bin/less isn't a link to /bin/less"),
        ("ln -sfT more usr/bin/less", "./usr/bin/less isn't a link to /bin/less"),
        ("rm bin/less", "./bin/less is missing"),
        ("rm bin/less; ln -s ../usr/bin/less bin/less", "./bin/less is a link"),
        ("rm -r usr/bin; touch usr/bin", "./usr/bin isn't a folder"),
        ("rm -r bin; ln -s usr/bin bin", "./bin is a link"),
    ]:
        top = tempfile.mkdtemp(dir=scratch)
        subprocess.run(["sh", "-ec", f"{as_listed}; {surprise}"], cwd=top, check=True)
        before = identities(top)
        run = run_in(scratch, answer["script"], ROOT=top)
        if complaint:
            assert identities(top) == before, f"the script went ahead after: {surprise}"
            assert (run.returncode, run.stderr) == (1, complaint + "\n"), run.stderr
        else:
            entries = {path.removeprefix(top): text for path, text in read_disk(top)[0].items()}
            assert run.returncode == 0 and {"/": "folder", **entries} == answer["entries"], run.stderr
            assert identities(top)[f"{top}/usr/bin/less"] == before[f"{top}/bin/less"]


def check_own_tools(scratch):
    """A script finishes though it moves the very tools that it runs, as in /bin with ROOT=/."""
    tools = ["ln", "mv", "readlink", "rm", "rmdir", "sh"]
    listing = "\n".join(["usr/bin/", *(f"bin/{tool}" for tool in tools)])
    merge = {"from": "/bin", "to": "/usr/bin", "leaves_link": True, "with_repairs": True, "is_merge": True}
    [answer] = ask([{"listing": listing, "moves": [merge], "sources": []}])
    top = tempfile.mkdtemp(dir=scratch)
    os.makedirs(f"{top}/usr/bin")
    os.mkdir(f"{top}/bin")
    for tool in tools:
        shutil.copy(shutil.which(tool), f"{top}/bin/{tool}")
    run = run_in(scratch, answer["script"], ROOT=top, PATH=f"{top}/usr/bin:{top}/bin")
    assert run.returncode == 0 and sorted(os.listdir(f"{top}/usr/bin")) == tools, run.stderr


def main(scratch):
    trees = [RealTree(f"{scratch}/{number}/top", grow_twins) for number in range(TREES)]
    for is_merge in [True, False, True]:
        trees = [tree for tree in trees if paths_in(tree.top)]
        requests = [random_merge(tree.top) if is_merge else tree.random_move() for tree in trees]
        answers = ask([tree.question(more_moves=[request]) for tree, request in zip(trees, requests)])
        for tree, request, answer in zip(trees, requests, answers, strict=True):
            (check_merge if is_merge else RealTree.check_move)(tree, request, answer)

    check_surprises(scratch)
    check_own_tools(scratch)
    print(", ".join(f"{count} {what}" for what, count in tally.items()))
    assert min(tally.values()) > TREES / 10, "some kind of case came up too seldom to show anything"


if __name__ == "__main__":
    with tempfile.TemporaryDirectory() as folder:
        main(os.path.realpath(folder))
