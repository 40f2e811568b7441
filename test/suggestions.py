#!/usr/bin/env python3
"""Months of invoices, through the built wrapper and the example billing program."""
import os
import re
import signal

from harness import BILLING, GHOST, Window, run_tests, write_history

ASK_CLIENT = "printf 'Client: '; read c"
MONTHS = [
    "Acme\r1 High St\r1041\r2026-11-02\r2026-12-02\r400\rn\r",
    "Bolt\r2 Mill Rd\r1042\r2026-12-01\r2026-12-31\r250\rn\r",
]


def start(*arguments):
    window = Window(*BILLING, *arguments)
    window.expect("Client: ")
    return window


def teach():
    for month in MONTHS:
        window = start()
        window.type(month)
        assert window.wait() == 0


def accept(window, prompt, suggestion):
    window.expect(f"{prompt}{GHOST}{suggestion}\x1b8")
    window.type("\t\r")


def at_the_number():
    window = start()
    window.type("Acme\r1 High St\r")
    window.expect("Invoice number: ")
    return window


def expect_no_number(window):
    window.type("\x14")
    window.expect(f"{GHOST}\x1b[B\rNo suggestion: 1043 would be next")


def abandon(window):
    window.type("\x03")
    assert window.wait() == 0


def give_acme(script, **variables):
    window = Window("sh", "-c", script, **variables)
    window.expect("Client: ")
    window.type("Acme\r")
    return window


def offered_client(**variables):
    """Returns what's dim at "Client:", in a session that goes no further."""
    window = Window("sh", "-c", ASK_CLIENT, **variables)
    window.expect("Client: ")
    window.type("\x14")
    offer = window.match(re.escape(GHOST) + r"(\w*)\x1b\[B\r(Why|No suggestion):")[1]
    window.type("\x03")
    assert window.wait() == 128 + signal.SIGINT
    return offer.decode()


def test_the_third_month():
    teach()
    for number, arguments in ("1043", []), ("1044", ["--readline"]):
        window = start(*arguments)
        window.type("Ac")
        accept(window, "", "me")
        accept(window, "Address for Acme: ", "1 High St")
        accept(window, "Invoice number: ", number)
        window.expect("Issue date: ")
        window.type("2027-02-10\r")
        window.expect("Due date: ")
        window.type("\x14")
        window.expect("Why: 30 days after Issue date")
        window.type("\x1b[C\r")
        accept(window, "Fee: ", "400")
        window.expect(f"INVOICE {number}, 2027-02-10\r\nAcme, 1 High St\r\n400.00, due 2027-03-12")
        accept(window, "(y/n) ", "n")
        assert window.wait() == 0


def test_a_saved_history_with_reminders():
    numbers = 1041, 1042, 1043, 1038, 1041, 1031, 1032
    write_history(("2026-12-01", [("Client", "Acme"), ("Invoice number", n)]) for n in numbers)
    window = at_the_number()
    window.expect(f"{GHOST}1044")
    window.type("\x14")
    window.expect("the last was 1043")
    abandon(window)


def test_an_abandoned_session_changes_nothing():
    teach()
    window = start()
    window.type("Acme\r9 Wrong Way\r7000\r")
    window.expect("Issue date: ")
    abandon(window)

    window = start()
    window.type("Acme\r")
    accept(window, "Address for Acme: ", "1 High St")
    window.expect(f"Invoice number: {GHOST}1043")
    abandon(window)


def test_a_session_whose_program_is_killed_is_not_learned():
    window = give_acme(ASK_CLIENT + "; kill -TERM $$")
    assert window.wait() == 143
    assert "this session didn't finish" in window.errors()
    assert offered_client() == ""


def test_xdg_data_home_has_a_history_of_its_own():
    os.mkdir("data")
    data = os.path.abspath("data")
    assert give_acme(ASK_CLIENT, XDG_DATA_HOME=data).wait() == 0
    assert "Acme" in open("data/same-answers/history.jsonl").read()
    assert not os.path.exists(".local")
    assert offered_client(XDG_DATA_HOME=data) == "Acme"
    assert offered_client() == ""


def test_the_program_is_not_run_without_a_place_for_the_history():
    window = Window("touch", "ran", HOME=None)
    assert window.wait() == 125
    assert "same-answers: HOME: it isn't set" in window.errors().splitlines()
    assert not os.path.exists("ran")


def test_a_number_is_not_offered_again_after_a_crash():
    teach()
    window = at_the_number()
    accept(window, "", "1043")
    window.expect("Issue date: ")
    os.kill(window.pid, signal.SIGKILL)
    window.wait()

    window = at_the_number()
    expect_no_number(window)
    abandon(window)


def test_two_windows_do_not_get_the_same_number():
    teach()
    first, second = at_the_number(), at_the_number()
    second.expect(f"{GHOST}1043")
    accept(first, "", "1043")
    first.expect("Issue date: ")
    second.expect("\x1b[K")
    expect_no_number(second)
    abandon(first)
    abandon(second)


run_tests(globals())
