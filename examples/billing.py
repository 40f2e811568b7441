#!/usr/bin/env python3
"""A stand-in billing program, to try the wrapper on. It saves nothing."""
import datetime
import sys

if "--readline" in sys.argv:
    import readline  # noqa: F401 (importing it gives input() line editing)


def ask(prompt, parse=str, complaint=""):
    while True:
        try:
            return parse(input(prompt).strip())
        except ValueError:
            print(complaint)


def invoice():
    client = ask("Client: ")
    address = ask(f"Address for {client}: ")
    number = ask("Invoice number: ")
    issued = ask("Issue date: ", datetime.date.fromisoformat, "Write it as YYYY-MM-DD.")
    due = ask("Due date: ", datetime.date.fromisoformat, "Write it as YYYY-MM-DD.")
    fee = ask("Fee: ", float, "That's not a number.")
    print(f"\nINVOICE {number}, {issued}\n{client}, {address}\n{fee:.2f}, due {due}\n")


try:
    invoice()
    while ask("Another? (y/n) ") == "y":
        invoice()
except (KeyboardInterrupt, EOFError):
    print()
