#!/usr/bin/env python3
"""Lists random trees of awkward names with the real tools, and compares what's read with the disk."""
import os
import subprocess
import tempfile

from helpers.chance import dice
from helpers.disk import entries_from
from helpers.page import ask, question

TREES = 600
PARTS = [*"aé→ \t\n\r\a\b\f\v\x1b\\'\"$#:+-", " -> ", "|-- ", "total ", "\\t", "\\040", os.fsdecode(b"\xe9")]


def ls_can_quote(name):
    """ls drops a $ from a name that has an apostrophe, and an escape at each end. No shell reads that back."""
    return "'" not in name or " " <= name[0] <= "~" or " " <= name[-1] <= "~"


# Each lister comes with the names that it can spell in only one way. README.md gives the others.
LISTERS = {
    'ls -lAR --quoting-style=shell-escape -- "$@"': ls_can_quote,
    'LC_ALL=C ls -lAR --quoting-style=shell-escape -- "$@"': ls_can_quote,
    'for name; do find "./$name" -ls; done': lambda name: not name.startswith("'"),
    'tar --format=pax --no-unquote -cf - -- "$@" | tar --full-time -tvf -':
        lambda name: name == name.strip(" ") and " -> " not in name,
}


def random_name(can_spell):
    name = "".join(dice.choices(PARTS, k=dice.randint(1, 3)))
    return name if can_spell(name) else random_name(can_spell)


def grow_awkward_names(top, can_spell):
    """Adds to a folder, and returns the new names in it."""
    folders, others, old_names = [top], [], set(os.listdir(top))
    for _ in range(12):
        path = os.path.join(dice.choice(folders), random_name(can_spell))
        if os.path.lexists(path) or not can_spell(os.path.relpath(path, top)):
            continue
        kind = dice.choice(["folder", "file", "link"] + ["hard link"] * bool(others))
        if kind == "folder":
            os.mkdir(path)
        elif kind == "file":
            os.mknod(path)
        elif kind == "link":
            os.symlink(random_name(can_spell), path)
        else:
            os.link(dice.choice(others), path, follow_symlinks=False)
        (folders if kind == "folder" else others).append(path)
    return sorted(set(os.listdir(top)) - old_names)


def list_tree(top, lister, names):
    variables = {"PATH": os.environ["PATH"], "LC_ALL": "C.UTF-8"}
    output = subprocess.check_output(["sh", "-c", lister, "sh", *names], cwd=top, env=variables).decode()

    # Only a prompt can show that a bare name from ls isn't under the heading above it.
    return (f"$ {lister}\n" if "ls -lAR" in lister else "") + output


def random_listing(top):
    """A tree is listed whole, or else in parts that are pasted together, each by its own tool."""
    listers, listing = dice.choices(list(LISTERS), k=dice.randint(1, 3)), ""
    for lister in listers:
        names = grow_awkward_names(top, LISTERS[lister])
        listing += list_tree(top, lister, ["."] if len(listers) == 1 else names)
    return listing


def is_utf8(text):
    return os.fsencode(text).decode(errors="replace") == text


def check_reading(top, listing, answer):
    """Every entry is read exactly, unless it isn't UTF-8. Then it's left out, and that's reported."""
    on_disk = entries_from(top)
    readable = {path: text for path, text in on_disk.items() if is_utf8(path + text)}
    misread = answer["entries"].items() ^ readable.items()
    assert not misread, f"{misread}\n{listing}"
    assert (answer["lines_left_out"] == 0) == (readable == on_disk), listing


with tempfile.TemporaryDirectory() as scratch:
    tops = [tempfile.mkdtemp(dir=scratch) for _ in range(TREES)]
    listings = [random_listing(top) for top in tops]
    answers = ask([question(listing) for listing in listings])
    for case in zip(tops, listings, answers, strict=True):
        check_reading(*case)
    print(sum(len(answer["entries"]) - 1 for answer in answers), "entries read")
