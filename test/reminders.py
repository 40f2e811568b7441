#!/usr/bin/env python3
"""Reminders on real terminals, after twenty years of twenty invoices and four reminders a month."""
import datetime
import random
import re
import time

from harness import BILLING, GHOST, INVOICES, Window, run_tests, write_history

ROW = "\x1b[B\r\x1b[0m"
DOWN = "\x1b[B"


def bill_for_twenty_years():
    """Returns each invoice's client, due date and fee, by its number."""
    choose = random.Random(1).randrange
    invoices, sessions = {}, []
    for n in range(INVOICES):
        press = choose(60)
        day = datetime.date(2007, 1, 1) + datetime.timedelta(days=n * 3 // 2)
        number = f"INV-{n + 1:04}"
        invoices[number] = f"Press {press}", day + datetime.timedelta(days=30), 100 + press * 10
        client, due, fee = invoices[number]
        sessions.append((day, [
            ("Choice", 1), ("Client", client), ("Address for …", f"{press * 3} High St"),
            ("Invoice number", number), ("Issue date", day), ("Due date", due), ("Fee", fee),
            ("Choice", 3),
        ]))
        if n % 5 == 0 and n >= 30:
            number = f"INV-{n - 25 - choose(5):04}"
            client, due, fee = invoices[number]
            sessions.append((day, [
                ("Choice", 2), ("Overdue invoice number", number), ("Client", client),
                ("Reminder date", day), ("Was due on", due), ("Amount owed", fee), ("Choice", 3),
            ]))
    write_history(sessions)
    return invoices


def timed(window, keys, expected):
    start = time.monotonic()
    window.type(keys)
    window.expect(expected)
    print(f"{expected!r} {time.monotonic() - start:.2f} s")


def test_a_new_invoice():
    bill_for_twenty_years()
    window = Window(*BILLING, "--menu")
    window.expect(f"Choice: {GHOST}")
    timed(window, "1\r", "Client: ")
    timed(window, "Press 7\r", f"{GHOST}21 High St")
    timed(window, "\t\r", f"{GHOST}INV-{INVOICES + 1}")
    timed(window, "\t\r", f"Issue date: {GHOST}")
    timed(window, "2027-03-01\r", f"Due date: {GHOST}2027-03-31")
    timed(window, "\t\r", f"Fee: {GHOST}170")
    window.type("\t\r3\r")
    assert window.wait() == 0


def test_a_reminder_is_picked_and_filled_in():
    invoices = bill_for_twenty_years()
    for start, arguments in ("INV-001", []), ("INV-234", ["--readline"]):
        client, due, fee = invoices[f"{start}8"]
        window = Window(*BILLING, "--menu", *arguments)
        window.expect(f"Choice: {GHOST}")
        timed(window, "2\r\x0f", f"{ROW}> INV-{INVOICES}")
        timed(window, f"{start}\x0f", f"{ROW}> {start}9")
        timed(window, DOWN, f"{ROW}> {start}8")
        timed(window, "\r\r", f"Client: {GHOST}{client}\x1b8")
        timed(window, "\t\r", f"Reminder date: {GHOST}")
        timed(window, "\t\r", f"Was due on: {GHOST}{due}\x1b8")
        timed(window, "\t\r", f"Amount owed: {GHOST}{fee}\x1b8")
        window.type("\t\r3\r")
        window.expect(f"{client} owes {fee}.00 on {start}8, due {due}")
        assert window.wait() == 0


def test_an_early_pick_in_a_narrow_window():
    bill_for_twenty_years()
    for arguments in [], ["--readline"]:
        window = Window(*BILLING, "--menu", *arguments, columns=30)
        window.expect("Choice: ")
        window.type("2\r\x0f\t\r")
        window.match(f"({re.escape(ROW)}[ -~]{{28}}…){{5}}\x1b8\x07")
        timed(window, "\x1b", "\x1b[J")
        assert b"Client" not in window.output
        window.type("\x03")
        assert window.wait() == 0


run_tests(globals())
