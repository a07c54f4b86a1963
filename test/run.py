#!/usr/bin/env python3
"""Drives the built server over real sockets, with many forms, a lossy link and a kill.

Each check gets an empty desk of its own. An argument sets how many forms an office files.
"""
import random
import shutil
import socket
import sys
import time

from harness import (
    DATA_IN_USE,
    MAX_DATAGRAM_SIZE,
    REGISTRAR,
    Desk,
    DidNotStart,
    Link,
    ask,
    datagram,
    expect,
)

FORMS = int(sys.argv[1]) if len(sys.argv) > 1 else 10_000
IN_FLIGHT = 64
TIMINGS = 50
FULL_PAGE = "LIST 5 MORE\n"

# ## Sending many requests


def ask_all(caller, requests, stop_after=None):
    """Sends each request over a lossy link until it's answered. Returns the replies by position."""
    replies, waiting, unsent = {}, set(), list(reversed(range(len(requests))))
    deadline = time.monotonic() + 600
    with Link(timeout=0.05) as link:

        def send(tag):
            for _ in range(random.choice([1, 1, 1, 2])):
                link.send(caller, requests[tag], tag)

        while len(replies) < (stop_after or len(requests)):
            assert time.monotonic() < deadline, "the server stopped answering"
            while unsent and len(waiting) < IN_FLIGHT:
                waiting.add(unsent[-1])
                send(unsent.pop())
            try:
                tag, reply = link.receive()
            except socket.timeout:
                for tag in waiting:
                    send(tag)
                continue
            if random.random() < 0.02:  # The link lost it.
                continue
            if reply == "ERR try_again":
                continue
            assert replies.setdefault(int(tag), reply) == reply, "two replies to one request differ"
            waiting.discard(int(tag))
    return replies


def file_all(office, births, stop_after=None):
    """Files each birth, with its position as its form's number."""
    requests = [f"REGISTER {office} {form} {birth}" for form, birth in enumerate(births)]
    return ask_all(office, requests, stop_after)


def number_in(reply):
    return reply.split()[4]


def decide_over_and_over(form):
    """Gives a form at least FORMS revisions. Decisions go in bursts, so some may be stale."""
    revision = 1
    with Link() as link:
        while revision < FORMS:
            for i in range(IN_FLIGHT):
                link.send(REGISTRAR, f"DECIDE {form} {revision + i} NEW")
            replies = [link.receive()[1].split() for _ in range(IN_FLIGHT)]
            revision = max(int(reply[3]) for reply in replies if reply[0] == "ISSUED")


def catch_up(office):
    """Follows CHANGES from the start, and returns its lines."""
    lines, heading = [], ""
    while not heading.endswith("END"):
        mark = lines[-1].split()[0] if lines else 0
        heading, *page = ask(office, f"CHANGES {office} AFTER {mark}").splitlines()
        assert heading.startswith("LIST "), heading
        lines += page
    return lines


# ## The forms that the checks start from

# Pairs of twins, who all share a date and a place, as is hardest for the search.
TWINS = [f"2020-01-01 dhaka m{i // 2:031} f{i // 2:031} {1 + i % 2}" for i in range(FORMS)]


def file_twins_across_a_kill(desk):
    """Savar files them all, though the desk is killed halfway. Returns each form's reply."""
    before_kill = file_all("savar", TWINS, stop_after=FORMS // 2)
    desk.kill()
    desk.start()
    issued = file_all("savar", TWINS)
    assert before_kill.items() <= issued.items(), "a reply changed after the kill"
    return issued


def report_twins_again():
    """Teknaf files them too, but its last form is a foundling, who resembles every first twin."""
    return file_all("teknaf", TWINS[:-1] + ["2020-01-01 dhaka - - 1"])


def file_crowd():
    """Khulna reports one birth over and over. Form 0 is issued, and this returns its number."""
    crowd = ["2021-01-01 khulna m0 f0 1"] * FORMS
    file_all("khulna", crowd[:1])
    return number_in(file_all("khulna", crowd)[0])


FENIS_BIRTHS = ["2022-01-01 bhola m7 f7 1", "2022-01-01 hatiya m8 f8 1", "2022-01-01 bhola m9 f9 1"]


def reject_strays():
    """Feni files three births, and Bhola's many stray reports of the first two are all rejected.

    Those of form 0 have its parents, and those of form 1 have just its date and place.
    """
    file_all("feni", FENIS_BIRTHS)
    strays = [FENIS_BIRTHS[0], "2022-01-01 hatiya - - 1"]
    file_all("bhola", [strays[i % 2] for i in range(FORMS)])
    ask_all(REGISTRAR, [f"DECIDE bhola {i} 1 REJECT" for i in range(FORMS)])


# ## Answers


def check_second_desk_is_refused(desk):
    try:
        with Desk(desk.folder, port=0):
            raise AssertionError("a second server opened the same data")
    except DidNotStart as refusal:
        assert refusal.exit_code == DATA_IN_USE, refusal


def check_no_number_is_skipped_or_repeated(desk):
    issued = file_twins_across_a_kill(desk)
    serials = sorted(int(number_in(reply)[:-1]) for reply in issued.values())
    assert serials == [1_000_000_001 + i for i in range(FORMS)], "a number was skipped or repeated"


def check_catching_up_misses_no_form(desk):
    issued = file_twins_across_a_kill(desk)
    marks, forms = zip(*(line.split(" ", 1) for line in catch_up("savar")))
    assert marks == tuple(str(i + 1) for i in range(FORMS)), "a mark was skipped or repeated"
    assert {form.rsplit(" ", 5)[0] for form in forms} == set(issued.values()), "a form was missed"


def check_each_number_leads_to_its_form(desk):
    """With 200,000 forms, this also shows that a full office can find them."""
    issued = file_twins_across_a_kill(desk)
    found = ask_all("savar", [f"FIND {number_in(issued[i])}" for i in range(FORMS)])
    shown = {i: f"{issued[i]} {birth}" for i, birth in enumerate(TWINS)}
    assert found == shown, "a number led to another form"


def check_second_reports_are_held(desk):
    file_twins_across_a_kill(desk)
    held = report_twins_again()
    assert held == {i: f"HELD teknaf {i} 1" for i in range(FORMS)}, "a second report wasn't held"


def check_largest_datagram_is_answered(_desk):
    fill_a_page_of_the_queue()
    largest = "QUEUE".ljust(MAX_DATAGRAM_SIZE - len(datagram(REGISTRAR, "")))
    assert ask(REGISTRAR, largest).startswith(FULL_PAGE)


# ## Speed
# Other requests wait while one is answered, so none may visit the whole of a long list. Each time
# is the best of several, which a busy machine hardly changes.


def seconds_for(link, caller, request, reply):
    began = time.monotonic()
    assert link.ask(caller, request).startswith(reply), request
    return time.monotonic() - began


def best_seconds_for(request, reply):
    with Link() as link:
        return min(seconds_for(link, REGISTRAR, request, reply) for _ in range(TIMINGS))


def fill_a_page_of_the_queue():
    file_all("sylhet", ["2019-01-01 sylhet m5 f5 1"] * 7)


class TimeLimit:
    """Twenty times what a page takes on a desk that has few forms, so make one first."""

    def __init__(self):
        fill_a_page_of_the_queue()
        self.seconds = 20 * best_seconds_for("QUEUE", FULL_PAGE)

    def check(self, request, reply=FULL_PAGE):
        assert best_seconds_for(request, reply) < self.seconds, f"{request} is slow"

    def check_pages(self, request, office):
        """Checks a list's first page, and one from the middle of this office's forms."""
        self.check(request)
        self.check(f"{request} AFTER {office} {FORMS // 2}")


def check_queue_and_matches_by_place_are_quick(_desk):
    limit = TimeLimit()
    file_all("savar", TWINS)
    report_twins_again()
    limit.check_pages("QUEUE", "teknaf")
    limit.check_pages(f"MATCHES teknaf {FORMS - 1}", "savar")


def check_matches_by_parent_are_quick(_desk):
    limit = TimeLimit()
    file_crowd()
    limit.check_pages("MATCHES khulna 0", "khulna")


def check_matches_by_merge_are_quick(_desk):
    limit = TimeLimit()
    number = file_crowd()
    ask_all(REGISTRAR, [f"DECIDE khulna {i} 1 SAME {number}" for i in range(1, FORMS)])
    limit.check_pages("MATCHES khulna 0", "khulna")


def check_rejected_matches_are_quick(_desk):
    limit = TimeLimit()
    reject_strays()
    limit.check_pages("MATCHES feni 0", "bhola")
    limit.check_pages("MATCHES feni 1", "bhola")


def check_find_and_changes_are_quick(_desk):
    limit = TimeLimit()
    issued = file_all("savar", TWINS)
    for i in [0, FORMS // 2, FORMS - 1]:
        limit.check(f"FIND {number_in(issued[i])}", f"{issued[i]} {TWINS[i]}")
    for mark in [0, FORMS // 2, FORMS - 6]:
        limit.check(f"CHANGES savar AFTER {mark}")


def check_history_is_quick(_desk):
    limit = TimeLimit()
    file_all("feni", FENIS_BIRTHS)
    decide_over_and_over("feni 1")
    for revision in [0, FORMS // 2, FORMS - 6]:
        limit.check(f"HISTORY feni 1 AFTER {revision}")


def check_refusing_new_is_quick(_desk):
    """NEW mustn't look through a crowd of held reports for the one that's issued, here the last."""
    limit = TimeLimit()
    file_crowd()
    expect(REGISTRAR, "DECIDE khulna 0 1 REJECT", "REJECTED khulna 0 2")
    assert ask(REGISTRAR, f"DECIDE khulna {FORMS - 1} 1 NEW").startswith("ISSUED ")
    limit.check("DECIDE khulna 1 1 NEW", "ERR already_issued")


def check_corrections_are_quick(_desk):
    """A correction mustn't visit all the strays that it goes on resembling in the same way."""
    reject_strays()

    # Each form goes back and forth between two births. They take turns, so that a busy disk slows
    # them all alike.
    amended = ["2022-01-02 dhaka m7 f7 1", "2022-01-01 hatiya m8 f6 1", "2022-01-02 dhaka m9 f9 1"]
    times = [[], [], []]
    with Link() as link:
        for revision in range(1, TIMINGS + 1):
            for form, birth in enumerate(amended if revision % 2 else FENIS_BIRTHS):
                request = f"CORRECT feni {form} {revision} {birth}"
                times[form].append(seconds_for(link, "feni", request, "ISSUED "))
    by_parent, by_place, alone = map(min, times)
    assert max(by_parent, by_place) < 2 * alone + 0.001, "a correction is slow"


# Runs every function above whose name begins with "check_".
for name, check in list(globals().items()):
    if name.startswith("check_"):
        random.seed(1)
        with Desk(name) as empty_desk:
            check(empty_desk)
        shutil.rmtree(name)
