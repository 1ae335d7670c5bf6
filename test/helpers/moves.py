"""A plain model of a move that asks the real kernel, and a real tree to compare the page with."""
import os
import shutil

from . import page
from .chance import dice, tally
from .disk import identities, paths_in, read_disk
from .scripts import operands, run_script
from .tangles import NAMES, grow_tangle, list_tree, random_source


def entry_moved(source, paths, spare):
    """Has the kernel move a source and put it back. Gives the path that moved, if any did."""
    # This is the call that mv makes. mv itself could go on to copy a folder from outside the tree.
    try:
        os.rename(source, spare)
    except OSError:
        return None
    moved = min((path for path in paths if not os.path.lexists(path)), key=len)
    os.rename(spare, moved)
    return moved


def landing(source, to):
    """Where the disk says that a move would put its source, or None if it has to be refused."""
    is_folder = os.path.isdir(to) or to.endswith("/")
    folder, name = (to.rstrip("/"), os.path.basename(source)) if is_folder else os.path.split(to)
    names = [name]
    while not os.path.isdir(folder):
        folder, name = os.path.split(folder)
        names.insert(0, name)
    place = os.path.join(os.path.realpath(folder), *names)
    if to == source or place.startswith(source + "/") or os.path.lexists(f"{folder}/{names[0]}"):
        return None
    return place


def carried(path, source, place):
    """Where a path's entry is after a move."""
    return place + path[len(source):] if (path + "/").startswith(source + "/") else path


class RealTree:
    """A random tree on the disk, and the moves that have been made in it."""

    def __init__(self, top, grow=grow_tangle):
        paths = grow(top)
        self.top = top
        self.listing = list_tree(top, paths)
        self.listed, _ = read_disk(top)
        self.sources = [random_source(paths) for _ in range(10)]
        self.moves, self.renames = [], []  # A folder that a merge empties is renamed to None.

    def question(self, more_moves=(), sources=()):
        return page.question(self.listing, [*self.moves, *more_moves], sources)

    def random_move(self):
        """Any move but one that a link would take out of the tree, where nothing may be touched."""
        paths = paths_in(self.top)
        source = dice.choice(paths)
        more = dice.choice(["", "", "/new", "/new/deeper/", f"/{dice.choice(NAMES)}/new"])
        to = dice.choice([self.top] + paths) + more
        place = landing(source, to)
        if place and not place.startswith(self.top + "/"):
            return self.random_move()
        if place is None and dice.random() < 0.8:  # Or else most moves would be refused.
            return self.random_move()
        return page.move(source, to, leaves_link=dice.random() < 0.3, with_repairs=dice.random() < 0.6)

    def check_shown(self, answer):
        entries, endings = read_disk(self.top)
        shown = {path: text for path, text in answer["entries"].items() if path.startswith(self.top + "/")}
        context = self.listing + answer["script"]
        assert shown == entries, f"{context}\n{shown}\n{entries}"
        assert answer["endings"] == endings, f"{context}\n{answer['endings']}\n{endings}"
        tally["links resolved"] += len(endings)

    def check_reading(self, answer, spare):
        self.check_shown(answer)
        assert answer["lines_left_out"] == 0, self.listing
        for source, chosen in zip(self.sources, answer["entries_moved"], strict=True):
            moved = entry_moved(source, self.listed, spare)
            assert chosen == moved, f"{source} moves {moved}, but the page would move {chosen}"

    def restore(self):
        shutil.rmtree(self.top)
        os.mkdir(self.top)
        for path, text in self.listed.items():
            if text == "folder":
                os.mkdir(path)
            elif text == "file":
                os.mknod(path)
            else:
                os.symlink(text.removeprefix("link to "), path)

    def run_from_start(self, script):
        """Runs a script on the tree as it was listed, and follows each file and folder by its inode."""
        self.restore()
        inodes = {path: os.lstat(path).st_ino for path in self.listed if not os.path.islink(path)}
        run = run_script(script, self.top)
        assert run.returncode == 0, script + run.stderr
        for path, inode in inodes.items():
            for source, place in self.renames:
                if path and (place or path == source):
                    path = place and carried(path, source, place)
            assert path is None or os.lstat(path).st_ino == inode, f"{path} is another file after:\n{script}"

    def disturb(self, script, outside):
        """Changes the disk behind the listing's back, on the way to something that the script names."""
        path = dice.choice(operands(script, self.top)).removeprefix(".")
        while (above := os.path.dirname(path)) != self.top and (above not in self.listed or dice.random() < 0.3):
            path = above
        if self.listed.get(path) == "folder":
            os.rename(path, outside)
        else:
            os.mkdir(outside)
        if os.path.lexists(path):
            os.unlink(path)
        dice.choice([os.mknod, os.mkdir, lambda path: os.symlink(outside, path)])(path)

    def check_disturbed(self, script, emptied=()):
        """On any disk, a script of one move either changes nothing, or else keeps inside the tree
        and replaces only links that are as they were listed, and the folders that a merge empties."""
        self.restore()
        home = os.path.dirname(self.top)
        self.disturb(script, outside := f"{home}/outside")
        before = identities(home)
        run = run_script(script, self.top)
        after = identities(home)
        if run.returncode:
            assert after == before, f"a script stopped halfway: {run.stderr}\n{script}"
            tally["scripts stopped"] += 1
        for path in before.keys() | after.keys():
            if path.startswith(outside):
                assert before.get(path) == after.get(path), f"{path} is outside the tree:\n{script}"
        for path, (inode, text) in before.items():
            is_listed_link = text.startswith("link") and self.listed.get(path) == text
            is_emptied = text == "folder" and path in emptied
            assert is_listed_link or is_emptied or (inode, text) in after.values(), f"{path} was lost:\n{script}"
        shutil.rmtree(outside)

    def check_move(self, move, answer):
        source, place, script = move["from"], landing(move["from"], move["to"]), answer["script"]
        context = f"{self.listing}{move}\n{script}"
        assert len(answer["made"]) == len(self.moves) + (place is not None), f"{context}\n{place}"
        if place is None:
            tally["moves refused"] += 1
            return

        self.moves.append(move)
        self.renames.append((source, place))
        before = read_disk(self.top)
        if len(self.moves) == 1:
            self.check_disturbed(script)
        self.run_from_start(script)
        if len(self.moves) == 1:
            again = run_script(script, self.top)
            assert (again.returncode, again.stderr) == (1, f".{place} is in the way\n"), again.stderr
        else:
            tally["scripts of several moves"] += 1

        self.check_shown(answer)
        retargeted, astray = changes(before, read_disk(self.top), move, place)
        assert is_as_asked(move, retargeted, astray), f"{context}\n{astray}\n{retargeted}"
        summary = {"from": source, "to": place, "repaired": len(retargeted), "left_astray": len(astray)}
        assert answer["made"][-1] == summary, f"{context}\n{answer['made'][-1]}\n{summary}"
        tally["links repaired"] += len(retargeted)
        tally["links left astray"] += len(astray)
        tally["links left behind"] += move["leaves_link"]


def ask_each(trees, requests):
    """Gives the page's answer for each tree, with its request added to the moves that it has had."""
    return page.ask([tree.question(more_moves=[request]) for tree, request in zip(trees, requests, strict=True)])


def is_as_asked(move, retargeted, astray):
    """All the repairs leave no link astray, a repair that's made never leaves its own link astray,
    and one that isn't asked for isn't made."""
    if move.get("skipped"):
        return set(retargeted).isdisjoint([*move["skipped"], *astray])
    return not (astray if move["with_repairs"] else retargeted)


def changes(before, after, move, place):
    """Gives the links that a move retargeted and that it sent astray. Any other change is a fault."""
    (old_entries, old_endings), (entries, endings), source = before, after, move["from"]

    def now(path):
        return carried(path, source, place)

    expected = {now(path) for path in old_entries} | {path for path in entries if place.startswith(path + "/")}
    if move["leaves_link"]:
        expected.add(source)
        assert entries[source] == f"link to {os.path.relpath(place, os.path.dirname(source))}", move
    assert set(entries) == expected, move

    worked = [link for link, end in old_endings.items() if end.startswith("/")]
    retargeted = [path for path, text in old_entries.items() if entries[now(path)] != text]
    assert set(retargeted) <= set(worked), f"{move} changed something that wasn't a working link"
    return retargeted, [link for link in worked if endings[now(link)] != now(old_endings[link])]
