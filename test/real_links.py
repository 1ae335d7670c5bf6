#!/usr/bin/env python3
"""Compares the page's rules with the real kernel, on random trees of real links.

Each tree is listed by a real tool. The page has to find just what's on the disk and say where every
link ends, and take a source for the entry that the kernel would move. Then it's asked for one move
after another, with repairs or without. Each time, its script for all the moves so far is run on the
tree as it was listed, and has to leave on the disk what was asked for, and what the page shows.
The first move's script is also run on a tree that has changed since, where it has to do no harm.
"""
import errno
import json
import os
import random
import shlex
import shutil
import stat
import subprocess
import tempfile

TREES = 1000
TREES_BY_ROUND = [TREES, 300, 200, 100]  # Each round asks for one more move in this many.
NAMES = ["my lib", "it's", "-café"]
FILE_MODES = [stat.S_IFREG | 0o644, stat.S_IFREG | 0o755, stat.S_IFREG | 0o610, stat.S_IFIFO | 0o644]
MARKING_LISTERS = [
    'ls -lAFR "$0"',
    'ls -alFR --quoting-style=shell "$0"',
    'ls -lisFR "$0"',
]
LISTERS = MARKING_LISTERS + [
    'ls -lAR "$0"',
    'ls -laR "$0"',
    'ls -lR --full-time --quoting-style=shell "$0"',
    'find "$0" -ls',
    'tar -cPf - "$0" | tar -tvPf -',
    r"""find "$0" -type l -printf '%p -> %l\n' -o -type d -printf '%p/\n' -o -print""",
]
CASES = [
    "links resolved",
    "moves refused",
    "scripts of several moves",
    "scripts stopped",
    "links repaired",
    "links left astray",
    "links left behind",
]
tally = dict.fromkeys(CASES, 0)
dice = random.Random(1)


def grow_tree(top):
    """Fills a folder at random, and returns the paths in it."""
    os.makedirs(top)
    folders, paths = [top], []
    for _ in range(40):
        folder = dice.choice(folders)
        path = os.path.join(folder, dice.choice(NAMES))
        if os.path.lexists(path):
            continue
        kind = dice.randrange(7) if paths else 0
        if kind < 3:
            os.mkdir(path)
            folders.append(path)
        elif kind == 3:
            os.mknod(path, dice.choice(FILE_MODES))
        else:
            os.symlink(random_target(folder, paths), path)
        paths.append(path)
    return paths


def random_target(folder, paths):
    aim = dice.choice(paths)
    parts = [dice.choice([aim, os.path.relpath(aim, folder), dice.choice(NAMES)])]
    while dice.random() < 0.3:
        parts.append(dice.choice(NAMES + ["..", ".", ""]))
    return "/".join(parts)


def random_source(paths):
    more = dice.choices(NAMES + ["..", ".", "", ""], k=dice.randrange(3))
    return "/".join([dice.choice(paths)] + more)


def has_false_mark(path):
    """Whether a target ends in a slash that -F adds no mark to, which README.md gives as a limit."""
    return os.path.islink(path) and os.readlink(path).endswith("/") and not os.path.isdir(path)


def list_tree(top, paths):
    lister = dice.choice(LISTERS)
    if lister in MARKING_LISTERS:
        for path in list(filter(has_false_mark, paths)):
            os.unlink(path)
            paths.remove(path)
    return subprocess.check_output(["sh", "-c", lister, top], text=True)


def description(path):
    if os.path.islink(path):
        return f"link to {os.readlink(path)}"
    return "folder" if os.path.isdir(path) else "file"


def ending(link):
    try:
        os.stat(link)
    except OSError as error:
        return errno.errorcode[error.errno]
    return os.path.realpath(link)


def entry_moved(source, paths, spare):
    """Has the kernel move a source and put it back. Gives the path that moved, if any did."""
    # This is the call that mv makes. mv itself could go on to copy a folder from outside the tree.
    try:
        os.rename(source, spare)
    except OSError:
        return None
    moved = min((path for path in paths if not os.path.lexists(path)), key=len)
    os.rename(spare, moved)
    return moved


def paths_in(top):
    """Folders come before what they hold."""
    return sorted(os.path.join(at, name) for at, folders, files in os.walk(top) for name in folders + files)


def read_disk(top):
    """Gives what each path is, and where each link ends."""
    paths = paths_in(top)
    endings = {path: ending(path) for path in paths if os.path.islink(path)}
    return {path: description(path) for path in paths}, endings


def landing(source, to):
    """Where the disk says that a move would put its source, or None if it has to be refused."""
    is_folder = os.path.isdir(to) or to.endswith("/")
    folder, name = (to.rstrip("/"), os.path.basename(source)) if is_folder else os.path.split(to)
    names = [name]
    while not os.path.isdir(folder):
        folder, name = os.path.split(folder)
        names.insert(0, name)
    place = os.path.join(os.path.realpath(folder), *names)
    if to == source or place.startswith(source + "/") or os.path.lexists(f"{folder}/{names[0]}"):
        return None
    return place


def carried(path, source, place):
    """Where a path's entry is after a move."""
    return place + path[len(source):] if (path + "/").startswith(source + "/") else path


def identities(top):
    return {path: (os.lstat(path).st_ino, description(path)) for path in paths_in(top)}


def operands(script, top):
    """The paths that a script names, leaving out a merge's check that the top is a folder."""
    lines = script.split("\n\n")[1].splitlines()
    commands = [words for words in map(shlex.split, lines) if words != ["folder", f".{top}"]]
    places = {"mv": slice(-2, None), "only": slice(1, 2)}
    return [path for words in commands for path in words[places.get(words[0], slice(-1, None))]]


def run_script(script, top):
    for path in operands(script, top):
        assert path.startswith(f".{top}/"), f"the script would reach outside the tree:\n{script}"
    return run_in(top, script, ROOT="/")


def run_in(folder, script, **variables):
    variables = {"PATH": os.environ["PATH"], **variables}
    return subprocess.run(["sh", "-c", script], cwd=folder, env=variables, capture_output=True, text=True)


class RealTree:
    """A random tree on the disk, and the moves that have been made in it."""

    def __init__(self, top, grow=grow_tree):
        paths = grow(top)
        self.top = top
        self.listing = list_tree(top, paths)
        self.listed, _ = read_disk(top)
        self.sources = [random_source(paths) for _ in range(10)]
        self.moves, self.renames = [], []  # A folder that a merge empties is renamed to None.

    def question(self, more_moves=(), sources=()):
        return {"listing": self.listing, "moves": [*self.moves, *more_moves], "sources": sources}

    def random_move(self):
        """Any move but one that a link would take out of the tree, where nothing may be touched."""
        paths = paths_in(self.top)
        source = dice.choice(paths)
        more = dice.choice(["", "", "/new", "/new/deeper/", f"/{dice.choice(NAMES)}/new"])
        to = dice.choice([self.top] + paths) + more
        place = landing(source, to)
        if place and not place.startswith(self.top + "/"):
            return self.random_move()
        if place is None and dice.random() < 0.8:  # Or else most moves would be refused.
            return self.random_move()
        leaves_link, with_repairs = dice.random() < 0.3, dice.random() < 0.6
        return {"from": source, "to": to, "leaves_link": leaves_link, "with_repairs": with_repairs}

    def check_shown(self, answer):
        entries, endings = read_disk(self.top)
        shown = {path: text for path, text in answer["entries"].items() if path.startswith(self.top + "/")}
        context = self.listing + answer["script"]
        assert shown == entries, f"{context}\n{shown}\n{entries}"
        assert answer["endings"] == endings, f"{context}\n{answer['endings']}\n{endings}"
        tally["links resolved"] += len(endings)

    def check_reading(self, answer, spare):
        self.check_shown(answer)
        assert answer["lines_left_out"] == 0, self.listing
        for source, chosen in zip(self.sources, answer["entries_moved"], strict=True):
            moved = entry_moved(source, self.listed, spare)
            assert chosen == moved, f"{source} moves {moved}, but the page would move {chosen}"

    def restore(self):
        shutil.rmtree(self.top)
        os.mkdir(self.top)
        for path, text in self.listed.items():
            if text == "folder":
                os.mkdir(path)
            elif text == "file":
                os.mknod(path)
            else:
                os.symlink(text.removeprefix("link to "), path)

    def run_from_start(self, script):
        """Runs a script on the tree as it was listed, and follows each file and folder by its inode."""
        self.restore()
        inodes = {path: os.lstat(path).st_ino for path in self.listed if not os.path.islink(path)}
        run = run_script(script, self.top)
        assert run.returncode == 0, script + run.stderr
        for path, inode in inodes.items():
            for source, place in self.renames:
                if path and (place or path == source):
                    path = place and carried(path, source, place)
            assert path is None or os.lstat(path).st_ino == inode, f"{path} is another file after:\n{script}"

    def disturb(self, script, outside):
        """Changes the disk behind the listing's back, on the way to something that the script names."""
        path = dice.choice(operands(script, self.top)).removeprefix(".")
        while (above := os.path.dirname(path)) != self.top and (above not in self.listed or dice.random() < 0.3):
            path = above
        if self.listed.get(path) == "folder":
            os.rename(path, outside)
        else:
            os.mkdir(outside)
        if os.path.lexists(path):
            os.unlink(path)
        dice.choice([os.mknod, os.mkdir, lambda path: os.symlink(outside, path)])(path)

    def check_disturbed(self, script, emptied=()):
        """On any disk, a script of one move either changes nothing, or else keeps inside the tree
        and replaces only links that are as they were listed, and the folders that a merge empties."""
        self.restore()
        home = os.path.dirname(self.top)
        self.disturb(script, outside := f"{home}/outside")
        before = identities(home)
        run = run_script(script, self.top)
        after = identities(home)
        if run.returncode:
            assert after == before, f"a script stopped halfway: {run.stderr}\n{script}"
            tally["scripts stopped"] += 1
        for path in before.keys() | after.keys():
            if path.startswith(outside):
                assert before.get(path) == after.get(path), f"{path} is outside the tree:\n{script}"
        for path, (inode, text) in before.items():
            is_listed_link = text.startswith("link") and self.listed.get(path) == text
            is_emptied = text == "folder" and path in emptied
            assert is_listed_link or is_emptied or (inode, text) in after.values(), f"{path} was lost:\n{script}"
        shutil.rmtree(outside)

    def check_move(self, move, answer):
        source, place, script = move["from"], landing(move["from"], move["to"]), answer["script"]
        context = f"{self.listing}{move}\n{script}"
        assert len(answer["made"]) == len(self.moves) + (place is not None), f"{context}\n{place}"
        if place is None:
            tally["moves refused"] += 1
            return

        self.moves.append(move)
        self.renames.append((source, place))
        before = read_disk(self.top)
        if len(self.moves) == 1:
            self.check_disturbed(script)
        self.run_from_start(script)
        if len(self.moves) == 1:
            again = run_script(script, self.top)
            assert (again.returncode, again.stderr) == (1, f".{place} is in the way\n"), again.stderr
        else:
            tally["scripts of several moves"] += 1

        self.check_shown(answer)
        retargeted, astray = changes(before, read_disk(self.top), move, place)
        assert is_as_asked(move, retargeted, astray), f"{context}\n{astray}\n{retargeted}"
        summary = {"from": source, "to": place, "repaired": len(retargeted), "left_astray": len(astray)}
        assert answer["made"][-1] == summary, f"{context}\n{answer['made'][-1]}\n{summary}"
        tally["links repaired"] += len(retargeted)
        tally["links left astray"] += len(astray)
        tally["links left behind"] += move["leaves_link"]


def is_as_asked(move, retargeted, astray):
    """All the repairs leave no link astray, a repair that's made never leaves its own link astray,
    and one that isn't asked for isn't made."""
    if move.get("skipped"):
        return set(retargeted).isdisjoint([*move["skipped"], *astray])
    return not (astray if move["with_repairs"] else retargeted)


def changes(before, after, move, place):
    """Gives the links that a move retargeted and that it sent astray. Any other change is a fault."""
    (old_entries, old_endings), (entries, endings), source = before, after, move["from"]

    def now(path):
        return carried(path, source, place)

    expected = {now(path) for path in old_entries} | {path for path in entries if place.startswith(path + "/")}
    if move["leaves_link"]:
        expected.add(source)
        assert entries[source] == f"link to {os.path.relpath(place, os.path.dirname(source))}", move
    assert set(entries) == expected, move

    worked = [link for link, end in old_endings.items() if end.startswith("/")]
    retargeted = [path for path, text in old_entries.items() if entries[now(path)] != text]
    assert set(retargeted) <= set(worked), f"{move} changed something that wasn't a working link"
    return retargeted, [link for link in worked if endings[now(link)] != now(old_endings[link])]


def check_guards(scratch):
    """A script changes nothing without ROOT, or if something that wasn't listed is in the way."""
    move = {"from": "/file", "to": "/place", "leaves_link": False, "with_repairs": True}
    [answer] = ask([{"listing": "file\nlink -> file", "moves": [move], "sources": []}])
    top = f"{scratch}/guarded"
    os.mkdir(top)
    os.mknod(f"{top}/file")
    os.symlink("file", f"{top}/link")

    def changes_the_disk(folder, **variables):
        before = read_disk(top)
        run = run_in(folder, answer["script"], **variables)
        assert (run.returncode == 0) == (read_disk(top) != before), run.stderr
        return run.returncode == 0

    assert not changes_the_disk(top)
    for put_in_the_way, remove in [(os.mknod, os.unlink), (os.mkdir, os.rmdir), (broken_link, os.unlink)]:
        put_in_the_way(f"{top}/place")
        assert not changes_the_disk(scratch, ROOT=top)
        remove(f"{top}/place")
    assert changes_the_disk(scratch, ROOT=top) and ending(f"{top}/link") == f"{top}/place"


def check_surprises(scratch):
    """A script changes nothing if what it would touch isn't as it was listed."""
    move = {"from": "/lib/file", "to": "/run/file", "leaves_link": False, "with_repairs": True}
    [answer] = ask([{"listing": "lib/file\nlink -> lib/file", "moves": [move], "sources": []}])
    as_listed = "mkdir -p outside top/lib; cd top; touch lib/file; ln -s lib/file link"
    for surprise, complaint in [
        ("rm link; echo precious > link", "./link isn't a link to lib/file"),
        ("ln -sfT newer link", "./link isn't a link to lib/file"),
        ("ln -s ../outside run", "./run is a link"),
        ("mv lib ../outside; ln -s ../outside/lib lib", "./lib is a link"),
        ("rm lib/file", "./lib/file is missing"),
    ]:
        folder = tempfile.mkdtemp(dir=scratch)
        subprocess.run(["sh", "-ec", f"{as_listed}; {surprise}"], cwd=folder, check=True)
        before = read_disk(folder)
        run = run_in(folder, answer["script"], ROOT="top")
        assert read_disk(folder) == before, f"the script went ahead after: {surprise}"
        assert (run.returncode, run.stderr) == (1, complaint + "\n"), run.stderr


def check_root(scratch):
    """ROOT names the folder that it does for the kernel, whatever the shell's cd would make of it."""
    move = {"from": "/file", "to": "/place", "leaves_link": False, "with_repairs": True}
    [answer] = ask([{"listing": "file", "moves": [move], "sources": []}])
    twins = "mkdir -p top other/top; touch top/file other/top/file; ln -s ../top other/link"
    for variables in [{"ROOT": "top", "CDPATH": "other"}, {"ROOT": "other/link/../top"}]:
        folder = tempfile.mkdtemp(dir=scratch)
        subprocess.run(["sh", "-ec", twins], cwd=folder, check=True)
        run_in(folder, answer["script"], **variables).check_returncode()
        assert [os.listdir(f"{folder}/{top}") for top in ["top", "other/top"]] == [["place"], ["file"]], variables


def check_swap(scratch):
    """Run once, a script that swaps two files does so, and leaves nothing else in the tree."""
    steps = [("/a", "/t"), ("/b", "/a"), ("/t", "/b")]
    moves = [{"from": source, "to": to, "leaves_link": False, "with_repairs": True} for source, to in steps]
    [answer] = ask([{"listing": "a\nb", "moves": moves, "sources": []}])
    top = tempfile.mkdtemp(dir=scratch)
    a, b = f"{top}/a", f"{top}/b"
    os.mknod(a)
    os.mknod(b)
    before = identities(top)
    run_in(scratch, answer["script"], ROOT=top).check_returncode()
    assert identities(top) == {a: before[b], b: before[a]}


def broken_link(path):
    os.symlink("nowhere", path)


def ask(questions):
    command = ["stet", "run", "support/answer.stet"]
    return json.loads(subprocess.check_output(command, input=json.dumps(questions), text=True))


def main(scratch):
    trees = [RealTree(f"{scratch}/{number}/top") for number in range(TREES)]
    answers = ask([tree.question(sources=tree.sources) for tree in trees])
    for tree, answer in zip(trees, answers, strict=True):
        tree.check_reading(answer, f"{scratch}/spare")

    for count in TREES_BY_ROUND:
        trees = trees[:count]
        moves = [tree.random_move() for tree in trees]
        answers = ask([tree.question(more_moves=[move]) for tree, move in zip(trees, moves)])
        for tree, move, answer in zip(trees, moves, answers, strict=True):
            tree.check_move(move, answer)

    check_guards(scratch)
    check_surprises(scratch)
    check_root(scratch)
    check_swap(scratch)
    print(", ".join(f"{count} {what}" for what, count in tally.items()))
    assert min(tally.values()) > TREES / 4, "some kind of case came up too seldom to show anything"


if __name__ == "__main__":
    with tempfile.TemporaryDirectory() as folder:
        main(os.path.realpath(folder))
