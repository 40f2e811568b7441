#!/usr/bin/env python3
"""Forgetting a client after twenty years of twenty invoices a month, with a window open."""
import json
import os
import subprocess
import time

from harness import BILLING, Window

INVOICES = 20 * 12 * 20
FOLDER = ".local/share/same-answers"
GHOST = "\x1b7\x1b[0;2m"


def write_history(file):
    """Two invoices in four are Bolt's, and each has a description of its own."""
    for n in range(INVOICES):
        client, address = ("Bolt", "2 Low Rd") if n % 4 < 2 else ("Acme", "1 High St")
        answers = [{"question": question, "text": str(text)} for question, text in [
            ("Client", client), ("Address for …", address), ("Invoice number", f"INV-{n + 1:04}"),
            ("Work", f"{client} drawing {n * 7}"), ("Issue date", "2026-12-01"),
            ("Due date", "2026-12-31"), ("Fee", 300), ("Another? (y/n)", "n"),
        ]]
        for answer in answers[1:-1]:
            print(json.dumps({"entered": answer}), file=file)
        print(json.dumps({"finished": {"day": "2026-12-01", "answers": answers}}), file=file)


def forget(client):
    environment = dict(os.environ, HOME=os.getcwd())
    environment.pop("XDG_DATA_HOME", None)
    start = time.monotonic()
    done = subprocess.run([os.environ["PROGRAM"], "--forget", client], env=environment,
                          stdin=subprocess.DEVNULL, capture_output=True, text=True)
    print(f"--forget {client} {time.monotonic() - start:.2f} s")
    return done.returncode, done.stdout


os.makedirs(FOLDER)
with open(f"{FOLDER}/history.jsonl", "w") as history:
    write_history(history)
os.chmod(history.name, 0o600)

window = Window(*BILLING)
window.expect("Client: ")
window.type("B")
window.expect(f"{GHOST}olt")
assert forget("bolt") == (0, f"Forgot {INVOICES // 2} forms.\n")
assert forget("bolt") == (1, "")

shown_before = window.seen
window.type("\x7fB")
window.expect("B")
window.type("\x7fAcme\r")
window.expect(f"{GHOST}1 High St")
window.type("\t\r")
window.expect(f"{GHOST}INV-{INVOICES + 1}")
window.type("\t\r2027-01-01\r2027-01-31\r300\rn\r")
assert window.wait() == 0
assert b"olt" not in window.output[shown_before:]

assert os.listdir(FOLDER) == ["history.jsonl"]
assert os.stat(history.name).st_mode & 0o777 == 0o600
saved = open(history.name, encoding="utf-8").read().lower()
assert "bolt" not in saved and "low rd" not in saved and f"inv-{INVOICES + 1}" in saved
