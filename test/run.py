#!/usr/bin/env python3
"""Drives the built server over real sockets, with lost and repeated datagrams and a kill.

The test runner sets PROGRAM and PORT. An argument sets how many forms each office files.
"""
import os
import random
import socket
import subprocess
import sys
import time

FORMS = int(sys.argv[1]) if len(sys.argv) > 1 else 10_000
PORT = int(os.environ["PORT"])
IN_FLIGHT = 64
OFFICES = ["savar", "teknaf", "khulna", "bhola", "feni", "sylhet"]


def token(name):
    return f"{name}-0123456789abcdef"


def launch(port):
    return subprocess.Popen(
        [os.environ["PROGRAM"], "--listen", f"127.0.0.1:{port}", "--data", "data"],
        env={
            **os.environ,
            "OFFICES": ",".join(f"{name}:{token(name)}" for name in OFFICES),
            "REGISTRARS": f"nasrin:{token('nasrin')}",
        },
        stdout=subprocess.PIPE,
    )


def start():
    server = launch(PORT)
    assert server.stdout.readline().startswith(b"listening"), "the server didn't start"
    return server


def ask(caller, requests, stop_after=None):
    """Sends each request until it's answered, and returns the replies by position."""
    replies, waiting, unsent = {}, set(), list(reversed(range(len(requests))))
    deadline = time.monotonic() + 600
    with socket.socket(socket.AF_INET, socket.SOCK_DGRAM) as link:
        link.settimeout(0.05)

        def send(tag):
            datagram = f"{tag} {token(caller)} {requests[tag]}".encode()
            for _ in range(random.choice([1, 1, 1, 2])):
                link.sendto(datagram, ("127.0.0.1", PORT))

        while len(replies) < (stop_after or len(requests)):
            assert time.monotonic() < deadline, "the server stopped answering"
            while unsent and len(waiting) < IN_FLIGHT:
                waiting.add(unsent[-1])
                send(unsent.pop())
            try:
                tag, reply = link.recv(1200).decode().rstrip().split(" ", 1)
            except socket.timeout:
                for tag in waiting:
                    send(tag)
                continue
            if random.random() < 0.02:  # The link lost it.
                continue
            if reply == "ERR try_again":
                continue
            assert replies.setdefault(int(tag), reply) == reply, "two replies to one request differ"
            waiting.discard(int(tag))
    return replies


def seconds_for(request, reply="LIST 5 MORE\n"):
    """How long a registrar's request takes at best, which a busy machine hardly changes."""
    times = []
    with socket.socket(socket.AF_INET, socket.SOCK_DGRAM) as link:
        link.settimeout(30)
        for _ in range(50):
            began = time.monotonic()
            link.sendto(f"t {token('nasrin')} {request}".encode(), ("127.0.0.1", PORT))
            assert link.recv(1200).startswith(f"t {reply}".encode()), request
            times.append(time.monotonic() - began)
    return min(times)


def seconds_to_correct(forms):
    """The same for corrections that take each of Feni's forms back and forth between two births.

    The forms take turns, so that a busy disk slows them all alike.
    """
    times = {form: [] for form in forms}
    with socket.socket(socket.AF_INET, socket.SOCK_DGRAM) as link:
        link.settimeout(30)
        for revision in range(1, 51):
            for form, births in forms.items():
                request = f"CORRECT feni {form} {revision} {births[revision % 2]}"
                began = time.monotonic()
                link.sendto(f"t {token('feni')} {request}".encode(), ("127.0.0.1", PORT))
                assert link.recv(1200).startswith(b"t ISSUED "), request
                times[form].append(time.monotonic() - began)
    return [min(each) for each in times.values()]


def decide_over_and_over(form):
    """Gives a form at least FORMS revisions. Decisions go in bursts, so some may be stale."""
    revision = 1
    while revision < FORMS:
        with socket.socket(socket.AF_INET, socket.SOCK_DGRAM) as link:
            link.settimeout(30)
            for i in range(IN_FLIGHT):
                datagram = f"t {token('nasrin')} DECIDE {form} {revision + i} NEW"
                link.sendto(datagram.encode(), ("127.0.0.1", PORT))
            replies = [link.recv(1200).split() for _ in range(IN_FLIGHT)]
        revision = max(int(reply[4]) for reply in replies if reply[1] == b"ISSUED")


def catch_up(office):
    """Follows CHANGES from the start, and returns its lines."""
    lines, heading = [], ""
    with socket.socket(socket.AF_INET, socket.SOCK_DGRAM) as link:
        link.settimeout(30)
        while not heading.endswith("END"):
            mark = lines[-1].split()[0] if lines else 0
            datagram = f"t {token(office)} CHANGES {office} AFTER {mark}"
            link.sendto(datagram.encode(), ("127.0.0.1", PORT))
            heading, *page = link.recv(1200).decode().splitlines()
            assert heading.startswith("t LIST "), heading
            lines += page
    return lines


def reports(office):
    """Pairs of twins, who all share a date and a place, as is hardest for the search."""
    return [
        f"REGISTER {office} {i} 2020-01-01 dhaka m{i // 2:031} f{i // 2:031} {1 + i % 2}"
        for i in range(FORMS)
    ]


random.seed(1)
server = start()
try:
    assert launch(0).wait(30) == 3, "a second server opened the same data"

    before_kill = ask("savar", reports("savar"), stop_after=FORMS // 2)
    server.kill()
    server.wait()
    server = start()

    issued = ask("savar", reports("savar"))
    assert before_kill.items() <= issued.items(), "a reply changed after the kill"
    serials = sorted(int(reply.split()[4][:-1]) for reply in issued.values())
    assert serials == [1_000_000_001 + i for i in range(FORMS)], "a number was skipped or repeated"

    marks, forms = zip(*(line.split(" ", 1) for line in catch_up("savar")))
    assert marks == tuple(str(i + 1) for i in range(FORMS)), "a mark was skipped or repeated"
    assert {form.rsplit(" ", 5)[0] for form in forms} == set(issued.values()), "a form was missed"

    # Each number leads to its form. With 200,000 forms, Savar is full by now.
    finds = [f"FIND {issued[i].split()[4]}" for i in range(FORMS)]
    shown = {i: f"{issued[i]} {report.split(' ', 3)[3]}" for i, report in enumerate(reports("savar"))}
    assert ask("savar", finds) == shown, "a number led to another form"

    # The last is a foundling, who resembles every first twin.
    foundling = f"REGISTER teknaf {FORMS - 1} 2020-01-01 dhaka - - 1"
    held = ask("teknaf", reports("teknaf")[:-1] + [foundling])
    assert held == {i: f"HELD teknaf {i} 1" for i in range(FORMS)}, "a second report wasn't held"

    largest = "QUEUE".ljust(1200 - len(f"0 {token('nasrin')} "))
    for request in [largest, f"MATCHES teknaf {FORMS - 1}"]:
        assert ask("nasrin", [request])[0].startswith("LIST 5 MORE\n"), request

    # Khulna reports two births over and over, and the second one's reports are all merged.
    crowd = [f"REGISTER khulna {i} 2021-01-01 khulna m{i % 2} f{i % 2} 1" for i in range(FORMS)]
    ask("khulna", crowd[:2])
    number = ask("khulna", crowd)[1].split()[4]
    ask("nasrin", [f"DECIDE khulna {i} 1 SAME {number}" for i in range(3, FORMS, 2)])

    # Feni files three births, and Bhola's many stray reports of the first two are all rejected.
    births = ["2022-01-01 bhola m7 f7 1", "2022-01-01 hatiya m8 f8 1", "2022-01-01 bhola m9 f9 1"]
    ask("feni", [f"REGISTER feni {i} {birth}" for i, birth in enumerate(births)])
    strays = [births[0], "2022-01-01 hatiya - - 1"]
    ask("bhola", [f"REGISTER bhola {i} {strays[i % 2]}" for i in range(FORMS)])
    ask("nasrin", [f"DECIDE bhola {i} 1 REJECT" for i in range(FORMS)])

    # Other requests wait while a page is put together, so none may visit the whole of a long list.
    allowed = 20 * seconds_for("QUEUE")
    for request, middle in [
        ("QUEUE", "teknaf"),
        (f"MATCHES teknaf {FORMS - 1}", "savar"),  # by place
        ("MATCHES khulna 0", "khulna"),  # by parent
        ("MATCHES khulna 1", "khulna"),  # by merge
        ("MATCHES feni 0", "bhola"),  # rejected, by parent
        ("MATCHES feni 1", "bhola"),  # rejected, by place
    ]:
        for page in [request, f"{request} AFTER {middle} {FORMS // 2}"]:
            assert seconds_for(page) < allowed, f"{page} is slow"

    # Nor may FIND look through the forms.
    for i in [0, FORMS // 2, FORMS - 1]:
        assert seconds_for(finds[i], shown[i]) < allowed, "FIND is slow"

    # Nor may NEW look through a crowd of held reports for the one that's issued, here the last.
    last = (FORMS - 1) // 2 * 2
    assert ask("nasrin", ["DECIDE khulna 0 1 REJECT"]) == {0: "REJECTED khulna 0 2"}
    assert ask("nasrin", [f"DECIDE khulna {last} 1 NEW"])[0].startswith("ISSUED ")
    assert seconds_for("DECIDE khulna 2 1 NEW", "ERR already_issued") < allowed, "NEW is slow"

    # Sylhet's one form has as many revisions as the other offices have forms.
    ask("sylhet", ["REGISTER sylhet 1 2023-01-01 sylhet m6 - 1"])
    decide_over_and_over("sylhet 1")
    for request in ["CHANGES savar", "HISTORY sylhet 1"]:
        for after in [0, FORMS // 2, FORMS - 6]:
            assert seconds_for(f"{request} AFTER {after}") < allowed, f"{request} is slow"

    # Nor may a correction visit all the strays that it goes on resembling in the same way.
    by_parent, by_place, alone = seconds_to_correct(
        {
            0: [births[0], "2022-01-02 dhaka m7 f7 1"],
            1: [births[1], "2022-01-01 hatiya m8 f6 1"],
            2: [births[2], "2022-01-02 dhaka m9 f9 1"],
        }
    )
    assert max(by_parent, by_place) < 2 * alone + 0.001, "a correction is slow"

    server.terminate()
    assert server.wait(30) == 0, "the server didn't stop cleanly"
finally:
    server.kill()
