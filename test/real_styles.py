#!/usr/bin/env python3
"""Lists random trees with the real ls, in many styles and in each language that it has here.

Whatever the style, all that's read has to be on the disk, and all that isn't read has to be reported.
The usual styles have to be read in full. So do listings that are pasted together with no prompt.
"""
import glob
import os
import subprocess
import tempfile
import time

from helpers.chance import dice
from helpers.disk import entries_from, paths_in
from helpers.page import ask, question

TREES = 1200
NAMES = ["app", "my lib", "2020", "1.2", "10 Jan x", "c:", "total 0", "é"]
SIZES = [0, 8, 2020, 123456]
LANGUAGES = sorted(path.split("/")[-3] for path in glob.glob("/usr/share/locale/*/LC_TIME/coreutils.mo"))
USUAL = [
    "-l", "-n", "-g", "-lh", "-lis", "-lF", "-l --full-time", "-go --time-style=long-iso",
    "-l --color=always", "-lF --color=always", "-l --hyperlink=always", "-l '--time-style=+%a %e %b %H:%M'",
]
# The last four stand in for languages that a machine may lack.
OTHERS = [
    "", "-F", "-C", "--color=always", "-go", "-gois", "-l --time-style=iso", "-go --time-style=iso",
    "-l --time-style=+%s", "-l '--time-style=+%e %b %H.%M'", "-l '--time-style=+%Y %b %e'",
    "-l '--time-style=+%H:%M %e Thg %-m '", "-n '--time-style=+%H:%M %e %b'",
]


def grow_dated_tree(top):
    """Fills a folder with recent and old entries, whose names and sizes can pass for parts of a date."""
    folders = [top]
    for _ in range(8):
        path = os.path.join(dice.choice(folders), dice.choice(NAMES))
        if os.path.lexists(path):
            continue
        kind = dice.choice(["folder", "file", "link"])
        if kind == "folder":
            os.mkdir(path)
            folders.append(path)
        elif kind == "file":
            os.mknod(path)
            os.truncate(path, dice.choice(SIZES))
        else:
            os.symlink(dice.choice(NAMES), path)
    os.mkdir(f"{top}/empty")  # So that -F always shows.

    ages = dice.choice([[0], [0, 400], [400]])
    for path in paths_in(top):
        date = time.time() - (dice.choice(ages) + dice.uniform(0, 100)) * 24 * 3600
        os.utime(path, (date, date), follow_symlinks=False)


def random_case(top):
    grow_dated_tree(top)
    options, language = dice.choice(USUAL + OTHERS), dice.choice(["", dice.choice(LANGUAGES or [""])])
    variables = {"PATH": os.environ["PATH"], "LC_ALL": "C.UTF-8", "LANGUAGE": language}
    listing = subprocess.check_output(f"ls -AR {options}", shell=True, cwd=top, env=variables).decode()
    return top, listing, options, language


def joined_case(top):
    """Each name at the top is listed by one tool or another, which is given it with no slash."""
    grow_dated_tree(top)
    listing = ""
    for name in dice.sample(sorted(os.listdir(top)), k=len(os.listdir(top))):
        is_folder = os.path.isdir(f"{top}/{name}") and not os.path.islink(f"{top}/{name}")
        listers = ['find "$0" -ls', 'find "$0" -ls', 'tar -cf - "$0" | tar -tvf -']
        listers += ['ls -lAR "$0"', 'ls -liAR "$0"', 'ls -lisAR "$0"'] * is_folder
        command = ["sh", "-c", dice.choice(listers), name]
        listing += subprocess.check_output(command, cwd=top, env={"PATH": os.environ["PATH"]}).decode()
        listing += dice.choice(["", "\n"])
    return top, listing, "-l", ""


def is_read_safely(top, options, language, answer):
    on_disk = entries_from(top)
    missing = len(on_disk) - len(answer["entries"])
    if options == "-C":  # It has several names on a line.
        missing = min(missing, 1)
    is_true = answer["entries"].items() <= on_disk.items() and answer["lines_left_out"] >= missing
    return is_true and not (options in USUAL and not language and answer["lines_left_out"])


def main(scratch):
    cases = [random_case(tempfile.mkdtemp(dir=scratch)) for _ in range(TREES)]
    cases += [joined_case(tempfile.mkdtemp(dir=scratch)) for _ in range(TREES // 4)]
    answers = ask([question(listing) for _, listing, _, _ in cases])
    misread = [
        f"{listing}{answer['entries']}"
        for (top, listing, options, language), answer in zip(cases, answers, strict=True)
        if not is_read_safely(top, options, language, answer)
    ]
    assert not misread, f"{len(misread)} listings were misread, such as:\n{misread[0]}"
    print(len(cases), "listings read or reported, in", len(LANGUAGES) + 1, "languages")


if __name__ == "__main__":
    with tempfile.TemporaryDirectory() as folder:
        main(os.path.realpath(folder))
