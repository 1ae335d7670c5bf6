#!/usr/bin/env python3
"""Runs scripts that move the very tools that they run, as one for /bin does with ROOT=/.

Each tree has its own tools, which are all that's on the PATH. Under dash and under bash, the script
has to give the tree that the page shows, and to leave nothing else behind.
"""
import os
import shutil
import subprocess
import tempfile

from real_links import ask, read_disk

TOOLS = ["ln", "mkdir", "mv", "readlink", "rm", "rmdir"]
SHELLS = [shutil.which("dash"), shutil.which("bash")]
TOOL_FOLDER = os.path.dirname(shutil.which("mv"))
REAL_TOOLS = ["usr/bin/", *(f"bin/{tool}" for tool in TOOLS)]
ONE_PROGRAM = ["usr/bin/", "bin/coreutils", *(f"bin/{tool} -> coreutils" for tool in TOOLS if tool != "mkdir")]


def move(source, to, **options):
    return {"from": source, "to": to, "leaves_link": False, "with_repairs": True} | options


MERGE_BIN = move("/bin", "/usr/bin", is_merge=True, leaves_link=True)


def build(top, lines):
    """A file is the tool that it's named for, or else a program that acts as the one that it's called as."""
    for line in lines:
        path, _, target = f"{top}/{line}".partition(" -> ")
        os.makedirs(os.path.dirname(path), exist_ok=True)
        if target:
            os.symlink(target, path)
        elif os.path.basename(path) in TOOLS:
            shutil.copy(shutil.which(os.path.basename(path)), path)
        elif not path.endswith("/"):
            with open(path, "w") as program:
                program.write(f'#!/bin/sh\nexec "{TOOL_FOLDER}/${{0##*/}}" "$@"\n')
            os.chmod(path, 0o755)


def entries(top):
    return {"/": "folder"} | {path.removeprefix(top): text for path, text in read_disk(top)[0].items()}


def run(shell, script, top, **variables):
    variables = {"ROOT": top, "PATH": f"{top}/usr/bin:{top}/bin"} | variables
    return subprocess.run([shell, "-c", script], env=variables, capture_output=True, text=True)


def check_finishes(scratch, lines, answer, **variables):
    for shell in SHELLS:
        top, temporary = tempfile.mkdtemp(dir=scratch), tempfile.mkdtemp(dir=scratch)
        build(top, lines)
        done = run(shell, answer["script"], top, **{"TMPDIR": temporary} | variables)
        context = f"{shell} {lines}\n{answer['script']}{done.stderr}"
        assert (done.returncode, done.stderr) == (0, ""), context
        assert entries(top) == answer["entries"] and os.listdir(temporary) == [], context
        shutil.rmtree(top)


def ask_about(cases):
    return ask([{"listing": "\n".join(lines), "moves": moves, "sources": []} for lines, moves in cases])


def check_examples(scratch):
    cases = [
        (ONE_PROGRAM, [MERGE_BIN]),
        (REAL_TOOLS, [move("/bin/mv", "/usr/bin/mv"), move("/bin/rm", "/usr/bin/rm")]),
        (REAL_TOOLS, [MERGE_BIN]),
    ]
    for (lines, moves), answer in zip(cases, ask_about(cases), strict=True):
        assert len(answer["made"]) == len(moves)
        check_finishes(scratch, lines, answer)
        check_finishes(scratch, lines, answer, PATH=os.environ["PATH"])


def main(scratch):
    check_examples(scratch)


if __name__ == "__main__":
    with tempfile.TemporaryDirectory() as folder:
        main(os.path.realpath(folder))
