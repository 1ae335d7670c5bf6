#!/usr/bin/env python3
"""Runs scripts that move the very tools that they run, as one for /bin does with ROOT=/.

Each tree has its own tools, which are all that's on the PATH. Under dash and under bash, the script
has to give the tree that the page shows, and to leave nothing else behind. Only where no spares of
the tools would work may it refuse, and then it has to change nothing.
"""
import os
import shutil
import subprocess
import tempfile

from helpers.chance import dice
from helpers.disk import entries_from, identities
from helpers.page import ask, merge, move, question

TREES = 150
TOOLS = ["ln", "mkdir", "mv", "readlink", "rm", "rmdir"]
SHELLS = [shutil.which("dash"), shutil.which("bash")]
TOOL_FOLDER = os.path.dirname(shutil.which("mv"))
ACTS_AS_TOOL = f'exec "{TOOL_FOLDER}/${{0##*/}}" "$@"\n'
REFUSAL = "This script would move its own tools. Run it from outside that system.\n"
REAL_TOOLS = ["usr/bin/", *(f"bin/{tool}" for tool in TOOLS)]
ONE_PROGRAM = ["usr/bin/", "bin/coreutils", *(f"bin/{tool} -> coreutils" for tool in TOOLS if tool != "mkdir")]
MERGE_BIN = merge("/bin", "/usr/bin", leaves_link=True)


def build(top, lines):
    """A file is the tool that it's named for, or else a program that acts as the one that it's called as."""
    for line in lines:
        path, _, target = f"{top}/{line}".partition(" -> ")
        os.makedirs(os.path.dirname(path), exist_ok=True)
        if target:
            os.symlink(target, path)
        elif os.path.basename(path) in TOOLS:
            shutil.copy(shutil.which(os.path.basename(path)), path)
        elif not path.endswith("/"):
            with open(path, "w") as program:
                program.write("#!/bin/sh\n" + ACTS_AS_TOOL)
            os.chmod(path, 0o755)


def run(shell, script, top, **variables):
    variables = {"ROOT": top, "PATH": f"{top}/usr/bin:{top}/bin"} | variables
    return subprocess.run([shell, "-c", script], env=variables, capture_output=True, text=True)


def check_finishes(scratch, lines, answer, **variables):
    for shell in SHELLS:
        top, temporary = tempfile.mkdtemp(dir=scratch), tempfile.mkdtemp(dir=scratch)
        build(top, lines)
        done = run(shell, answer["script"], top, **{"TMPDIR": temporary} | variables)
        context = f"{shell} {lines}\n{answer['script']}{done.stderr}"
        assert (done.returncode, done.stderr) == (0, ""), context
        assert entries_from(top) == answer["entries"] and os.listdir(temporary) == [], context
        shutil.rmtree(top)


def ask_about(cases):
    return ask([question("\n".join(lines), moves) for lines, moves in cases])


def check_examples(scratch):
    cases = [
        (ONE_PROGRAM, [MERGE_BIN]),
        (REAL_TOOLS, [move("/bin/mv", "/usr/bin/mv"), move("/bin/rm", "/usr/bin/rm")]),
        (REAL_TOOLS, [MERGE_BIN]),
    ]
    for (lines, moves), answer in zip(cases, ask_about(cases), strict=True):
        assert len(answer["made"]) == len(moves)
        check_finishes(scratch, lines, answer)
        check_finishes(scratch, lines, answer, PATH=os.environ["PATH"])


def check_own_shell(scratch):
    """A script finishes though it moves the shell that's running it."""
    [answer] = ask_about([([*REAL_TOOLS, "bin/sh"], [MERGE_BIN])])
    for shell in SHELLS:
        top = tempfile.mkdtemp(dir=scratch)
        build(top, REAL_TOOLS)
        shutil.copy(shell, f"{top}/bin/sh")
        done = run(f"{top}/bin/sh", answer["script"], top)
        assert (done.returncode, done.stderr) == (0, ""), done.stderr
        assert entries_from(top) == answer["entries"]


def check_stop(scratch):
    """A script that stops at a later move keeps the earlier ones, and still removes its spares."""
    first, second = move("/bin/mv", "/usr/bin/mv"), move("/opt/x", "/opt/y")
    listed, on_disk = [*REAL_TOOLS, "opt/x"], [*REAL_TOOLS, "opt/"]
    both, only_first = ask_about([(listed, [first, second]), (on_disk, [first])])
    assert only_first["entries"]["/usr/bin/mv"] == "file"
    for shell in SHELLS:
        top, temporary = tempfile.mkdtemp(dir=scratch), tempfile.mkdtemp(dir=scratch)
        build(top, on_disk)
        done = run(shell, both["script"], top, TMPDIR=temporary)
        assert (done.returncode, done.stderr) == (1, "./opt/x is missing\n"), done.stderr
        assert entries_from(top) == only_first["entries"] and os.listdir(temporary) == []


def check_awkward_places(scratch):
    """Spares aren't kept where they can't be, or where the script would move them too."""
    lines, moves = [*ONE_PROGRAM, "tmp/", "a:b/"], [merge("/tmp", "/usr"), MERGE_BIN]
    [answer] = ask_about([(lines, moves)])
    for folder in ["missing", "tmp", "a:b", "/dev/shm"]:  # The last is too far away for a hard link.
        check_finishes(scratch, lines, answer, TMPDIR=folder)


def check_spellings(scratch):
    """The tools are seen to be in the tree, however its top is spelled."""
    [answer] = ask_about([(ONE_PROGRAM, [MERGE_BIN])])
    for shell in SHELLS:
        top = tempfile.mkdtemp(dir=scratch, prefix="a [b]* \\t")
        build(top, ONE_PROGRAM)
        os.symlink(top, f"{top} link")
        run(shell, answer["script"], top, ROOT=f"/{top} link/").check_returncode()
        assert entries_from(top) == answer["entries"]


def check_other_harm(scratch):
    """A tool can also be lost to a repair, or to a file of its name that arrives ahead of it."""
    # On the disk, this link leads to the machine's own mv, and after its repair leads nowhere.
    mv = shutil.which("mv")
    repaired = [line.replace("bin/mv", f"bin/mv -> {mv}") for line in REAL_TOOLS] + [mv[1:]]
    displaced = [*REAL_TOOLS, "opt/rmdir", "l -> opt/rmdir"]
    answers = ask_about([
        (repaired, [move(mv, "/gone"), move("/gone", "/far")]),
        (displaced, [move("/opt/rmdir", "/usr/bin/ln")]),
    ])
    check_finishes(scratch, repaired, answers[0], PATH="bin")
    check_finishes(scratch, displaced, answers[1])


def check_refusals(scratch):
    """A tool that needs something else in the tree would have a spare that doesn't work."""
    lines = [*ONE_PROGRAM, "bin/real", "opt/notes"]
    merge, harmless = ask_about([(lines, [MERGE_BIN]), (lines, [move("/opt", "/srv")])])
    for shell in SHELLS:
        for start in ["#!TOP/bin/real\n", '#!/bin/sh -e\n[ -e "${0%/*}/real" ]\n']:
            top, temporary = tempfile.mkdtemp(dir=scratch), tempfile.mkdtemp(dir=scratch)
            build(top, lines)
            shutil.copy(SHELLS[0], f"{top}/bin/real")
            with open(f"{top}/bin/coreutils", "w") as program:
                program.write(start.replace("TOP", top) + ACTS_AS_TOOL)
            before = identities(top)
            done = run(shell, merge["script"], top, TMPDIR=temporary)
            assert (done.returncode, done.stderr) == (1, REFUSAL), done.stderr
            assert identities(top) == before and os.listdir(temporary) == []
            run(shell, harmless["script"], top).check_returncode()


def random_layout():
    """Each tool is a file, or leads to one by way of links to files and to folders."""
    lines = ["bin/coreutils", "etc/alternatives/", "lib -> usr/lib", "opt/notes", "usr/bin/", "usr/lib/cu/multi"]
    for tool in TOOLS:
        lines += dice.choice([
            [f"bin/{tool}"],
            [f"usr/bin/{tool}"],
            [f"bin/{tool} -> coreutils"],
            [f"bin/{tool}", f"usr/bin/{tool} -> ../../bin/{tool}"],
            [f"bin/{tool} -> ../lib/cu/{tool}", f"usr/lib/cu/{tool}"],
            [f"usr/bin/{tool} -> ../../etc/alternatives/{tool}", f"etc/alternatives/{tool} -> ../../lib/cu/multi"],
        ])
    return lines


def random_move(shown):
    folders = [path for path, text in shown.items() if text == "folder"]
    options = {"leaves_link": dice.random() < 0.4, "with_repairs": dice.random() < 0.7}
    if dice.random() < 0.4:
        return merge(dice.choice(folders), dice.choice(folders), **options)
    source = dice.choice(dice.choice([folders, list(shown)]))
    return move(source, dice.choice(folders) + dice.choice(["/", "/new", "/new/deeper/"]), **options)


def check_random(scratch):
    cases = [(random_layout(), []) for _ in range(TREES)]
    for _ in range(4):
        for (_, moves), answer in zip(cases, ask_about(cases), strict=True):
            moves.append(random_move(answer["entries"]))
    answers = ask_about(cases)
    for (lines, _), answer in zip(cases, answers, strict=True):
        check_finishes(scratch, lines, answer)
    made = sum(len(answer["made"]) for answer in answers)
    print(made, "moves made among the tools")
    assert made > 2 * TREES, "too many moves were refused to show anything"


def main(scratch):
    check_random(scratch)
    check_examples(scratch)
    check_own_shell(scratch)
    check_stop(scratch)
    check_awkward_places(scratch)
    check_spellings(scratch)
    check_other_harm(scratch)
    check_refusals(scratch)


if __name__ == "__main__":
    with tempfile.TemporaryDirectory() as folder:
        main(os.path.realpath(folder))
