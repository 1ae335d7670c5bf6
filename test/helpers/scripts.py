"""Runs the scripts that the page writes."""
import os
import shlex
import subprocess


def operands(script, top):
    """The paths that a script names, leaving out a merge's check that the top is a folder."""
    lines = script.split("\n\n")[1].splitlines()
    commands = [words for words in map(shlex.split, lines) if words != ["folder", f".{top}"]]
    places = {"mv": slice(-2, None), "only": slice(1, 2)}
    return [path for words in commands for path in words[places.get(words[0], slice(-1, None))]]


def run_script(script, top):
    for path in operands(script, top):
        assert path.startswith(f".{top}/"), f"the script would reach outside the tree:\n{script}"
    return run_in(top, script, ROOT="/")


def run_in(folder, script, **variables):
    variables = {"PATH": os.environ["PATH"], **variables}
    return subprocess.run(["sh", "-c", script], cwd=folder, env=variables, capture_output=True, text=True)
