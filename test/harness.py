"""What the scripts share: tokens, starting the built desk, and sending it requests.

The test runner sets PROGRAM and PORT, and runs each script in an empty folder.
"""
import os
import socket
import subprocess

PORT = int(os.environ["PORT"])
OFFICES = ["savar", "teknaf", "khulna", "bhola", "feni", "sylhet"]
REGISTRAR = "nasrin"
MAX_DATAGRAM_SIZE = 1200
PATIENCE = 30  # seconds

# The desk's exit codes.
BAD_SETTING, DATA_IN_USE, DAMAGED = 2, 3, 4


def token(name):
    return f"{name}-0123456789abcdef"


def datagram(caller, request, tag="t"):
    return f"{tag} {token(caller)} {request}".encode()


class Link:
    """A socket that talks to the desk."""

    def __init__(self, timeout=PATIENCE):
        self.socket = socket.socket(socket.AF_INET, socket.SOCK_DGRAM)
        self.socket.settimeout(timeout)

    def __enter__(self):
        return self

    def __exit__(self, *_):
        self.socket.close()

    def send(self, caller, request, tag="t"):
        self.socket.sendto(datagram(caller, request, tag), ("127.0.0.1", PORT))

    def receive(self):
        """Returns the next reply's tag, and the rest of it without the final newline."""
        text = self.socket.recv(MAX_DATAGRAM_SIZE).decode()
        assert text.endswith("\n"), text
        return text[:-1].split(" ", 1)

    def ask(self, caller, request):
        self.send(caller, request)
        tag, reply = self.receive()
        assert tag == "t", f"{request} got the tag {tag}"
        return reply


def ask(caller, request):
    """Sends one request once, and returns its reply."""
    with Link() as link:
        return link.ask(caller, request)


def expect(caller, request, expected):
    reply = ask(caller, request)
    assert reply == expected, f"{request} got {reply}"


class DidNotStart(Exception):
    def __init__(self, exit_code):
        super().__init__(f"the desk exited with {exit_code}")
        self.exit_code = exit_code


class Desk:
    """The built server. It runs for a `with` block, and has to stop cleanly at the end of it."""

    def __init__(self, folder, port=PORT, data_there=False):
        self.command = [os.environ["PROGRAM"], "--listen", f"127.0.0.1:{port}", "--data", folder]
        self.folder = folder
        self.settings = {
            "OFFICES": ",".join(f"{name}:{token(name)}" for name in OFFICES),
            "REGISTRARS": f"{REGISTRAR}:{token(REGISTRAR)}",
            **({"DATA_THERE": "1"} if data_there else {}),
        }

    def __enter__(self):
        self.start()
        return self

    def __exit__(self, failure, *_):
        try:
            if failure is None:
                self.process.terminate()
                assert self.process.wait(PATIENCE) == 0, "the desk didn't stop cleanly"
        finally:
            self.kill()

    def start(self):
        self.process = subprocess.Popen(
            self.command, env={**os.environ, **self.settings}, stdout=subprocess.PIPE
        )
        if not self.process.stdout.readline().startswith(b"listening"):
            try:
                raise DidNotStart(self.process.wait(PATIENCE))
            finally:
                self.kill()

    def kill(self):
        self.process.kill()
        self.process.wait()
