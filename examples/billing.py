#!/usr/bin/env python3
"""A stand-in billing program, to try the wrapper on. It saves nothing."""
import datetime
import sys

if "--readline" in sys.argv:
    import readline  # noqa: F401 (importing it gives input() line editing)


def ask(prompt, parse=str, complaint=""):
    while True:
        try:
            return parse(input(prompt).strip())
        except ValueError:
            print(complaint)


def invoice():
    client = ask("Client: ")
    address = ask(f"Address for {client}: ")
    number = ask("Invoice number: ")
    issued = ask("Issue date: ", datetime.date.fromisoformat, "Write it as YYYY-MM-DD.")
    due = ask("Due date: ", datetime.date.fromisoformat, "Write it as YYYY-MM-DD.")
    fee = ask("Fee: ", float, "That's not a number.")
    print(f"\nINVOICE {number}, {issued}\n{client}, {address}\n{fee:.2f}, due {due}\n")


def reminder():
    number = ask("Overdue invoice number: ")
    client = ask("Client: ")
    sent = ask("Reminder date: ", datetime.date.fromisoformat, "Write it as YYYY-MM-DD.")
    due = ask("Was due on: ", datetime.date.fromisoformat, "Write it as YYYY-MM-DD.")
    owed = ask("Amount owed: ", float, "That's not a number.")
    print(f"\nREMINDER, {sent}\n{client} owes {owed:.2f} on {number}, due {due}\n")


def menu():
    print("1 for an invoice, 2 for a reminder, 3 to leave")
    while (choice := ask("Choice: ", ["1", "2", "3"].index, "No such choice.")) < 2:
        [invoice, reminder][choice]()


try:
    if "--menu" in sys.argv:
        menu()
    else:
        invoice()
        while ask("Another? (y/n) ") == "y":
            invoice()
except (KeyboardInterrupt, EOFError):
    print()
