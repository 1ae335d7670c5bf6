#!/usr/bin/env python3
"""Compares the page's rules with the real kernel, on random trees of real links.

Each tree is listed by a real tool. The page has to find just what's on the disk and say where every
link ends. It has to take a source for the entry that the kernel would move, and its script for a
move has to leave every link that worked at the same inode.
"""
import errno
import json
import os
import random
import shlex
import stat
import subprocess
import tempfile

TREES = 1000
NAMES = ["my lib", "it's", "-café"]
FILE_MODES = [stat.S_IFREG | 0o644, stat.S_IFREG | 0o755, stat.S_IFREG | 0o610, stat.S_IFIFO | 0o644]
MARKING_LISTERS = [
    'ls -lAFR "$0"',
    'ls -alFR --quoting-style=shell "$0"',
    'ls -lisFR "$0"',
]
LISTERS = MARKING_LISTERS + [
    'ls -lAR "$0"',
    'ls -laR "$0"',
    'ls -lR --full-time --quoting-style=shell "$0"',
    'find "$0" -ls',
    'tar -cPf - "$0" | tar -tvPf -',
    r"""find "$0" -type l -printf '%p -> %l\n' -o -type d -printf '%p/\n' -o -print""",
]
dice = random.Random(1)


def grow_tree(top):
    """Fills a folder at random, and returns the paths in it."""
    os.makedirs(top)
    folders, paths = [top], []
    for _ in range(40):
        folder = dice.choice(folders)
        path = os.path.join(folder, dice.choice(NAMES))
        if os.path.lexists(path):
            continue
        kind = dice.randrange(7) if paths else 0
        if kind < 3:
            os.mkdir(path)
            folders.append(path)
        elif kind == 3:
            os.mknod(path, dice.choice(FILE_MODES))
        else:
            os.symlink(random_target(folder, paths), path)
        paths.append(path)
    return paths


def random_target(folder, paths):
    aim = dice.choice(paths)
    parts = [dice.choice([aim, os.path.relpath(aim, folder), dice.choice(NAMES)])]
    while dice.random() < 0.3:
        parts.append(dice.choice(NAMES + ["..", ".", ""]))
    return "/".join(parts)


def random_source(paths):
    more = dice.choices(NAMES + ["..", ".", "", ""], k=dice.randrange(3))
    return "/".join([dice.choice(paths)] + more)


def has_false_mark(path):
    """Whether a target ends in a slash that -F adds no mark to, which README.md gives as a limit."""
    return os.path.islink(path) and os.readlink(path).endswith("/") and not os.path.isdir(path)


def make_question(top, paths):
    lister = dice.choice(LISTERS)
    if lister in MARKING_LISTERS:
        for path in list(filter(has_false_mark, paths)):
            os.unlink(path)
            paths.remove(path)

    places = [path for path in paths if os.path.realpath(path).startswith(top + "/")]
    return {
        "listing": subprocess.check_output(["sh", "-c", lister, top], text=True),
        "sources": [random_source(paths) for _ in range(10)],
        "from": dice.choice(paths),
        "to": dice.choice(places) + dice.choice(["", "/new", "/new/deeper/"]),
        "leaves_link": dice.random() < 0.3,
    }


def description(path):
    if os.path.islink(path):
        return f"link to {os.readlink(path)}"
    return "folder" if os.path.isdir(path) else "file"


def ending(link):
    try:
        os.stat(link)
    except OSError as error:
        return errno.errorcode[error.errno]
    return os.path.realpath(link)


def entry_moved(source, paths, spare):
    """Has the kernel move a source and put it back. Gives the path that moved, if any did."""
    # This is the call that mv makes. mv itself could go on to copy a folder from outside the tree.
    try:
        os.rename(source, spare)
    except OSError:
        return None
    moved = min((path for path in paths if not os.path.lexists(path)), key=len)
    os.rename(spare, moved)
    return moved


def working_links(top):
    """Gives the inode that each link reaches, by the link's path."""
    paths = [os.path.join(at, name) for at, folders, files in os.walk(top) for name in folders + files]
    return {path: os.stat(path).st_ino for path in paths if os.path.islink(path) and os.path.exists(path)}


def run_script(script):
    variables = {**os.environ, "ROOT": "/"}
    return subprocess.run(["sh", "-c", script], env=variables, capture_output=True, text=True)


def check_script(top, script):
    """Runs the script, sees that it refuses to run again, and returns how many links it wrote."""
    commands = [shlex.split(line) for line in script.split("\n\n")[1].splitlines()]
    source, place = next(words[-2:] for words in commands if words[0] == "mv")
    for path in [source] + [words[-1] for words in commands]:
        assert path.startswith(f".{top}/"), f"the script would reach outside the tree:\n{script}"

    before = working_links(top)
    first, second = run_script(script), run_script(script)
    assert first.returncode == 0, first.stderr
    assert second.returncode == 1 and second.stderr == f"{place} is in the way\n", second.stderr
    after = working_links(top)
    for link, inode in before.items():
        now_at = (link + "/").replace(source[1:] + "/", place[1:] + "/")[:-1]
        assert after.get(now_at) == inode, f"{link} went astray after:\n{script}"
    return sum(words[0] == "ln" for words in commands)


def main(scratch):
    tops = [f"{scratch}/{number}/top" for number in range(TREES)]
    trees = [grow_tree(top) for top in tops]
    questions = [make_question(top, paths) for top, paths in zip(tops, trees)]
    output = subprocess.check_output(
        ["stet", "run", "support/answer.stet"], input=json.dumps(questions), text=True
    )

    links_read = links_written = 0
    for top, paths, question, answer in zip(tops, trees, questions, json.loads(output), strict=True):
        found = {path: text for path, text in answer["entries"].items() if path.startswith(top + "/")}
        assert found == {path: description(path) for path in paths}, f"{question['listing']}\n{found}"
        assert answer["lines_left_out"] == 0, question["listing"]
        endings = {path: ending(path) for path in paths if os.path.islink(path)}
        assert answer["endings"] == endings, f"{question['listing']}\n{answer['endings']}\n{endings}"
        links_read += len(endings)
        for source, chosen in zip(question["sources"], answer["entries_moved"], strict=True):
            moved = entry_moved(source, paths, f"{scratch}/spare")
            assert chosen == moved, f"{source} moves {moved}, but the page would move {chosen}"
        if answer["script"]:
            links_written += check_script(top, answer["script"])

    assert links_written > TREES / 4, "too few of the moves were made to show anything"
    print(f"{links_read} links were resolved, and {links_written} were written.")


with tempfile.TemporaryDirectory() as folder:
    main(os.path.realpath(folder))
