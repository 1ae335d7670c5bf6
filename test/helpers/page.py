"""Asks the page's own code for its answers, by way of support/answer.stet."""
import json
import subprocess


def move(source, to, **options):
    """A request, as the page saves it. It makes its repairs and leaves no link, unless the options say otherwise."""
    return {"from": source, "to": to, "leaves_link": False, "with_repairs": True} | options


def merge(source, to, **options):
    return move(source, to, is_merge=True, **options)


def question(listing, moves=(), sources=()):
    return {"listing": listing, "moves": moves, "sources": sources}


def ask(questions):
    command = ["stet", "run", "support/answer.stet"]
    return json.loads(subprocess.check_output(command, input=json.dumps(questions), text=True))


def ask_one(listing, *moves):
    [answer] = ask([question(listing, moves)])
    return answer
