#!/usr/bin/env python3
"""Forgetting a client after twenty years of twenty invoices a month, with a window open."""
import os
import subprocess
import time

from harness import (
    BILLING, GHOST, HISTORY, INVOICES, WRAPPER, Window, environment, run_tests, write_history,
)


def sessions():
    """Two invoices in four are Bolt's, and each has a description of its own."""
    for n in range(INVOICES):
        client, address = ("Bolt", "2 Low Rd") if n % 4 < 2 else ("Acme", "1 High St")
        yield "2026-12-01", [
            ("Client", client), ("Address for …", address), ("Invoice number", f"INV-{n + 1:04}"),
            ("Work", f"{client} drawing {n * 7}"), ("Issue date", "2026-12-01"),
            ("Due date", "2026-12-31"), ("Fee", 300), ("Another? (y/n)", "n"),
        ]


def forget(client):
    start = time.monotonic()
    done = subprocess.run([WRAPPER, "--forget", client], env=environment(),
                          stdin=subprocess.DEVNULL, capture_output=True, text=True)
    print(f"--forget {client} {time.monotonic() - start:.2f} s")
    return done.returncode, done.stdout


def test_half_of_a_long_history_is_forgotten_while_a_window_is_open():
    write_history(sessions())
    os.chmod(HISTORY, 0o600)

    window = Window(*BILLING)
    window.expect("Client: ")
    window.type("B")
    window.expect(f"{GHOST}olt")
    assert forget("bolt") == (0, f"Forgot {INVOICES // 2} forms.\n")
    assert forget("bolt") == (1, "")

    shown_before = window.seen
    window.type("\x7fB")
    window.expect("B")
    window.type("\x7fAcme\r")
    window.expect(f"{GHOST}1 High St")
    window.type("\t\r")
    window.expect(f"{GHOST}INV-{INVOICES + 1}")
    window.type("\t\r2027-01-01\r2027-01-31\r300\rn\r")
    assert window.wait() == 0
    assert b"olt" not in window.output[shown_before:]

    assert os.listdir(os.path.dirname(HISTORY)) == ["history.jsonl"]
    assert os.stat(HISTORY).st_mode & 0o777 == 0o600
    saved = open(HISTORY, encoding="utf-8").read().lower()
    assert "bolt" not in saved and "low rd" not in saved and f"inv-{INVOICES + 1}" in saved


run_tests(globals())
