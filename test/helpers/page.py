"""Asks the page's own code for its answers, by way of support/answer.stet."""
import json
import subprocess


def ask(questions):
    command = ["stet", "run", "support/answer.stet"]
    return json.loads(subprocess.check_output(command, input=json.dumps(questions), text=True))
