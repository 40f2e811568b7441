#!/usr/bin/env python3
"""Twenty years of history, with twenty invoices a month."""
import datetime
import random
import time

from harness import BILLING, GHOST, INVOICES, Window, run_tests, write_history


def sessions():
    choose = random.Random(1).randrange
    for n in range(INVOICES):
        client = choose(60)
        day = datetime.date(2007, 1, 1) + datetime.timedelta(days=n * 3 // 2)
        due = day + datetime.timedelta(days=14 if client == 7 else 30)
        yield day, [
            ("Client", f"Press {client}"), ("Address for …", f"{client * 3} High St"),
            ("Invoice number", f"INV-{n + 1:04}"), ("Issue date", day), ("Due date", due),
            ("Fee", 100 + client * 10), ("Another? (y/n)", "n"),
        ]


def test_an_invoice_is_suggested_from_a_long_history():
    write_history(sessions())
    window = Window(*BILLING)
    for prompt, suggestion, keys in [
        ("Client: ", None, "Press 7\r"),
        ("Address for Press 7: ", "21 High St", "\t\r"),
        ("Invoice number: ", f"INV-{INVOICES + 1}", "\t\r"),
        ("Issue date: ", None, "2027-03-01\r"),
        ("Due date: ", "2027-03-15", "\t\r"),
        ("Fee: ", "170", "\t\r"),
        ("(y/n) ", "n", "\t\r"),
    ]:
        start = time.monotonic()
        window.expect(prompt if suggestion is None else f"{prompt}{GHOST}{suggestion}\x1b8")
        print(f"{prompt}{time.monotonic() - start:.2f} s")
        window.type(keys)
    assert window.wait() == 0


run_tests(globals())
