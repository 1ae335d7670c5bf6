"""A plain model of a merge that asks the real kernel, and the check of the page against it."""
import os

from . import page
from .chance import dice, tally
from .disk import ending, identities, is_real_folder, paths_in, read_disk
from .moves import carried, is_as_asked
from .scripts import run_script

UNLISTED = ["extra", ".extra", "..extra", "...", "*", ".[!.]*", "my", "lib", "new\nline"]


def follows(link, other):
    """Whether a working link stops working when another is taken away."""
    os.rename(other, other + "~")
    works = os.path.exists(link)
    os.rename(other + "~", other)
    return not works


def plan(source, to):
    """What the rules make of the disk, or None if the merge is refused outright."""
    destination = os.path.realpath(to)
    if not is_real_folder(source) or not os.path.isdir(to) or (destination + "/").startswith(source + "/"):
        return None
    found = {"conflicts": [], "folders": [], "dropped": [], "moved": []}

    def merge(folder, into):
        found["folders"].append([folder, into])
        for name in os.listdir(folder):
            ours, theirs = f"{folder}/{name}", f"{into}/{name}"
            if not os.path.lexists(theirs):
                found["moved"].append(ours)
            elif (source + "/").startswith(theirs + "/"):
                found["conflicts"].append([ours, theirs])
            elif is_real_folder(ours) and is_real_folder(theirs):
                merge(ours, theirs)
            elif not os.path.exists(ours) or ending(ours) != ending(theirs):
                found["conflicts"].append([ours, theirs])
            elif not os.path.islink(ours) or os.path.islink(theirs) and follows(theirs, ours):
                found["dropped"].append([theirs, ours])
                found["moved"].append(ours)
            else:
                found["dropped"].append([ours, theirs])

    merge(source, destination)
    is_blocked = bool(found["conflicts"])
    return {key: sorted(paths) if is_blocked == (key == "conflicts") else [] for key, paths in found.items()}


def random_merge(top):
    """Most random merges are refused or dull, so this usually picks the best of many."""
    def interest(request):
        found = plan(request["from"], request["to"])
        return len(found["folders"]) + len(found["dropped"]) if found else 0

    paths = paths_in(top)
    places = [top] + [path for path in paths if not os.path.exists(path) or ending(path).startswith(top)]
    if dice.random() < 0.9:
        paths, places = list(filter(is_real_folder, paths)) or paths, list(filter(os.path.isdir, places))
    requests = [
        page.merge(
            dice.choice(paths), dice.choice(places), leaves_link=dice.random() < 0.4, with_repairs=dice.random() < 0.6
        )
        for _ in range(dice.choice([1, 60, 60, 60]))
    ]
    return max(requests, key=interest)


def check_unlisted(tree, script, found):
    tree.restore()
    extra = f"{dice.choice(found['folders'])[0]}/{dice.choice(UNLISTED)}"
    dice.choice([os.mknod, os.mkdir, lambda path: os.symlink("nowhere", path)])(extra)
    before = identities(tree.top)
    run = run_script(script, tree.top)
    assert (run.returncode, run.stderr) == (1, f".{extra} isn't in the listing\n"), run.stderr + script
    assert identities(tree.top) == before, script
    tally["scripts stopped by an unlisted name"] += 1


def check_merge(tree, request, answer):
    source, script = request["from"], answer["script"]
    context = f"{tree.listing}{tree.moves}\n{request}\n{script}"
    found = plan(source, request["to"])
    assert answer.get("last_merge") == found, f"{context}\n{answer.get('last_merge')}\n{found}"
    is_made = bool(found and found["folders"])
    assert len(answer["made"]) == len(tree.moves) + is_made, context
    if not is_made:
        tally["merges refused"] += 1
        tally["conflicts"] += len(found["conflicts"]) if found else 0
        return

    destination = found["folders"][0][1]
    old_entries, old_endings = read_disk(tree.top)
    tree.moves.append(request)
    tree.renames += [(path, carried(path, source, destination)) for path in found["moved"]]
    tree.renames += [(folder, None) for folder, _ in found["folders"]]
    if len(tree.moves) == 1:
        check_unlisted(tree, script, found)
        tree.check_disturbed(script, emptied=[folder for folder, _ in found["folders"]])
    tree.run_from_start(script)
    tree.check_shown(answer)
    entries, _ = read_disk(tree.top)
    if len(tree.moves) == 1:
        assert run_script(script, tree.top).returncode == 1 and read_disk(tree.top)[0] == entries, context

    def now(path):
        return carried(path, source, destination)

    dropped = [link for link, _ in found["dropped"]]
    assert set(entries) == {*map(now, old_entries), *[source] * request["leaves_link"]} - {tree.top}, context
    if request["leaves_link"]:
        assert os.readlink(source) == os.path.relpath(destination, os.path.dirname(source)), context

    kept = [path for path in old_entries if path not in dropped and now(path) != tree.top]
    retargeted = [path for path in kept if entries[now(path)] != old_entries[path]]
    worked = [link for link, end in old_endings.items() if end.startswith("/")]
    astray = [link for link in worked if ending(now(link)) != now(old_endings[link])]
    assert set(retargeted) <= set(worked), context
    assert is_as_asked(request, retargeted, astray), f"{context}\n{astray}\n{retargeted}"
    left_astray = len(set(astray) - set(dropped))
    summary = {"from": source, "to": destination, "repaired": len(retargeted), "left_astray": left_astray}
    assert answer["made"][-1] == summary, f"{context}\n{answer['made'][-1]}\n{summary}"

    tally["merges made"] += 1
    tally["inner folders merged"] += len(found["folders"]) - 1
    tally["links repaired in merges"] += len(retargeted)
    tally["links left astray in merges"] += left_astray
    for link, heir in found["dropped"]:
        tally[f"links dropped from the {'destination' if now(link) == link else 'source'}"] += 1
        tally["links dropped for a link"] += heir in old_endings
