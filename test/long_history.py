#!/usr/bin/env python3
"""Twenty years of history, with twenty invoices a month."""
import datetime
import json
import os
import random
import time

from harness import BILLING, Window

INVOICES = 20 * 12 * 20


def write_history(file):
    choose = random.Random(1).randrange
    for n in range(INVOICES):
        client = choose(60)
        day = datetime.date(2007, 1, 1) + datetime.timedelta(days=n * 3 // 2)
        due = day + datetime.timedelta(days=14 if client == 7 else 30)
        answers = [{"question": question, "text": str(text)} for question, text in [
            ("Client", f"Press {client}"), ("Address for …", f"{client * 3} High St"),
            ("Invoice number", f"INV-{n + 1:04}"), ("Issue date", day), ("Due date", due),
            ("Fee", 100 + client * 10), ("Another? (y/n)", "n"),
        ]]
        for answer in answers[:-1]:
            print(json.dumps({"entered": answer}), file=file)
        print(json.dumps({"finished": {"day": str(day), "answers": answers}}), file=file)


os.makedirs(".local/share/same-answers")
with open(".local/share/same-answers/history.jsonl", "w") as history:
    write_history(history)

window = Window(*BILLING)
for prompt, suggestion, keys in [
    ("Client: ", None, "Press 7\r"),
    ("Address for Press 7: ", "21 High St", "\t\r"),
    ("Invoice number: ", f"INV-{INVOICES + 1}", "\t\r"),
    ("Issue date: ", None, "2027-03-01\r"),
    ("Due date: ", "2027-03-15", "\t\r"),
    ("Fee: ", "170", "\t\r"),
    ("(y/n) ", "n", "\t\r"),
]:
    start = time.monotonic()
    window.expect(prompt if suggestion is None else f"{prompt}\x1b7\x1b[0;2m{suggestion}\x1b8")
    print(f"{prompt}{time.monotonic() - start:.2f} s")
    window.type(keys)
assert window.wait() == 0
