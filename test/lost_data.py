#!/usr/bin/env python3
"""Checks on a real disk that, with DATA_THERE=1, losing data never makes the desk reuse a number."""
import os
import shutil
from pathlib import Path

from harness import BAD_SETTING, DAMAGED, Desk, DidNotStart, ask

FIRST = "ISSUED savar 1 1 10000000016"
SECOND = "ISSUED savar 2 1 10000000027"


def register(form, folder, data_there):
    """Starts a desk and files one form. Returns the reply, or the exit code if it won't start."""
    try:
        with Desk(folder, data_there=data_there):
            return ask("savar", f"REGISTER savar {form} 2020-01-01 savar m{form} - 1")
    except DidNotStart as refusal:
        return refusal.exit_code


def register_second(folder):
    return register(2, folder, data_there=True)


assert register(1, "data", data_there=False) == FIRST

assert register_second("mistyped") == BAD_SETTING
os.mkdir("unmounted")
assert register_second("unmounted") == BAD_SETTING

# The store can do without some of its files. It has to stop if it needed the one that's lost.
for name in os.listdir("data"):
    for loss, lose in [("removed", Path.unlink), ("emptied", lambda file: file.write_bytes(b""))]:
        folder = f"{loss}-{name}"
        shutil.copytree("data", folder)
        lose(Path(folder, name))
        outcome = register_second(folder)
        assert outcome in (SECOND, BAD_SETTING, DAMAGED), f"with {name} {loss}: {outcome}"

assert register_second("data") == SECOND
