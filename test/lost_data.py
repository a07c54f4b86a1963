#!/usr/bin/env python3
"""Checks on a real disk that, with DATA_THERE=1, losing data never makes the desk reuse a number.

The test runner sets PROGRAM and PORT.
"""
import os
import shutil
import socket
import subprocess
from pathlib import Path

PORT = int(os.environ["PORT"])
TOKEN = "savar-0123456789abcdef"
BAD_SETTING, DAMAGED = 2, 4


def register(form, folder, **settings):
    """Starts a desk and files one form. Returns the reply, or the exit code if it won't start."""
    server = subprocess.Popen(
        [os.environ["PROGRAM"], "--listen", f"127.0.0.1:{PORT}", "--data", folder],
        env={
            **os.environ,
            "OFFICES": f"savar:{TOKEN}",
            "REGISTRARS": "nasrin:nasrin-0123456789abcdef",
            **settings,
        },
        stdout=subprocess.PIPE,
    )
    try:
        if not server.stdout.readline().startswith(b"listening"):
            return server.wait(30)
        with socket.socket(socket.AF_INET, socket.SOCK_DGRAM) as link:
            link.settimeout(30)
            request = f"t {TOKEN} REGISTER savar {form} 2020-01-01 savar m{form} - 1"
            link.sendto(request.encode(), ("127.0.0.1", PORT))
            reply = link.recv(1200).decode()
        server.terminate()
        assert server.wait(30) == 0, "the server didn't stop cleanly"
        return reply
    finally:
        server.kill()


def register_second(folder):
    return register(2, folder, DATA_THERE="1")


SECOND = "t ISSUED savar 2 1 10000000027\n"
assert register(1, "data") == "t ISSUED savar 1 1 10000000016\n"

assert register_second("mistyped") == BAD_SETTING
os.mkdir("unmounted")
assert register_second("unmounted") == BAD_SETTING

# The store can do without some of its files. It has to stop if it needed the one that's lost.
for name in os.listdir("data"):
    for loss, lose in [("removed", Path.unlink), ("emptied", lambda file: file.write_bytes(b""))]:
        folder = f"{loss}-{name}"
        shutil.copytree("data", folder)
        lose(Path(folder, name))
        outcome = register_second(folder)
        assert outcome in (SECOND, BAD_SETTING, DAMAGED), f"with {name} {loss}: {outcome}"

assert register_second("data") == SECOND
