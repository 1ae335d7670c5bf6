"""Grows random trees of real links, and lists them with the real tools."""
import os
import stat
import subprocess

from .chance import dice
from .disk import ending, is_real_folder

NAMES = ["my lib", "it's", "-café"]
FILE_MODES = [stat.S_IFREG | 0o644, stat.S_IFREG | 0o755, stat.S_IFREG | 0o610, stat.S_IFIFO | 0o644]
MARKING_LISTERS = [
    'ls -lAFR "$0"',
    'ls -alFR --quoting-style=shell "$0"',
    'ls -lisFR "$0"',
]
LISTERS = MARKING_LISTERS + [
    'ls -lAR "$0"',
    'ls -laR "$0"',
    'ls -lR --full-time --quoting-style=shell "$0"',
    'find "$0" -ls',
    'tar -cPf - "$0" | tar -tvPf -',
    r"""find "$0" -type l -printf '%p -> %l\n' -o -type d -printf '%p/\n' -o -print""",
]


def grow_tangle(top):
    """Fills a folder at random, and returns the paths in it."""
    os.makedirs(top)
    folders, paths = [top], []
    for _ in range(40):
        folder = dice.choice(folders)
        path = os.path.join(folder, dice.choice(NAMES))
        if os.path.lexists(path):
            continue
        kind = dice.randrange(7) if paths else 0
        if kind < 3:
            os.mkdir(path)
            folders.append(path)
        elif kind == 3:
            os.mknod(path, dice.choice(FILE_MODES))
        else:
            os.symlink(random_target(folder, paths), path)
        paths.append(path)
    return paths


def random_target(folder, paths):
    aim = dice.choice(paths)
    parts = [dice.choice([aim, os.path.relpath(aim, folder), dice.choice(NAMES)])]
    while dice.random() < 0.3:
        parts.append(dice.choice(NAMES + ["..", ".", ""]))
    return "/".join(parts)


def grow_twins(top):
    """Adds links that are named like an entry elsewhere, and lead to it or to where it ends."""
    paths = grow_tangle(top)
    for _ in range(12):
        folder, twin = dice.choice([top, *filter(is_real_folder, paths)]), dice.choice(paths)
        link, goal = f"{folder}/{os.path.basename(twin)}", dice.choice([twin, twin, ending(twin)])
        if goal.startswith(top + "/") and not os.path.lexists(link):
            os.symlink(dice.choice([goal, os.path.relpath(goal, folder)]), link)
            paths.append(link)
    return paths


def random_source(paths):
    more = dice.choices(NAMES + ["..", ".", "", ""], k=dice.randrange(3))
    return "/".join([dice.choice(paths)] + more)


def has_false_mark(path):
    """Whether a target ends in a slash that -F adds no mark to, which README.md gives as a limit."""
    return os.path.islink(path) and os.readlink(path).endswith("/") and not os.path.isdir(path)


def list_tree(top, paths):
    lister = dice.choice(LISTERS)
    if lister in MARKING_LISTERS:
        for path in list(filter(has_false_mark, paths)):
            os.unlink(path)
            paths.remove(path)
    return subprocess.check_output(["sh", "-c", lister, top], text=True)
