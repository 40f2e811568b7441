#!/usr/bin/env python3
"""What's saved from real conversations on real terminals."""
import json
import os
import random
import signal
import sys
import time

from harness import BILLING, HISTORY, WRAPPER, Window, eventually, run_tests

ACME = "Acme\r1 High St\r1041\r2026-12-01\r2026-12-31\r400\r"
ACME_ANSWERS = [
    ("Client", "Acme"), ("Address for …", "1 High St"), ("Invoice number", "1041"),
    ("Issue date", "2026-12-01"), ("Due date", "2026-12-31"), ("Fee", "400"), ("Another? (y/n)", "n"),
]


def records(kind):
    return [record[kind] for record in map(json.loads, open(HISTORY)) if kind in record]


def sessions():
    return [[(a["question"], a["text"]) for a in found["answers"]] for found in records("finished")]


def test_a_pasted_session_is_learned_without_its_rejected_answers():
    for arguments in [], ["--readline"]:
        window = Window(*BILLING, *arguments)
        window.expect("Client: ")
        window.type(ACME.replace("2026-12-31", "31/12\r2026-12-31") + "n\r")
        assert window.wait() == 0
    assert sessions() == [ACME_ANSWERS] * 2, sessions()
    assert os.stat(os.path.dirname(HISTORY)).st_mode & 0o077 == 0


def test_editing_with_the_arrows():
    window = Window("bash", "-c", 'read -e -p "Client: " name', columns=12)
    window.expect("Client: ")
    window.type("Ame Books\x01\x1b[Cc\r")
    assert window.wait() == 0
    assert sessions() == [[("Client", "Acme Books")]], sessions()


def test_what_is_learned_is_what_the_kernel_gave_the_program():
    draw = random.Random(1)
    keys = ["a", "Bc", "7", "_", "é", "ß", " ", " ", ",", "-", "wide word", "\x7f", "\x17", "\x17"]
    lines = 60
    ask = f'stty iutf8; for n in $(seq {lines}); do IFS= read -r -p "Line $n: " l; echo "$l" >> got; done'
    window = Window("bash", "-c", ask, columns=16)
    for n in range(1, lines + 1):
        window.expect(f"Line {n}: ")
        window.type("".join(draw.choices(keys, k=12)) + "\r")
    assert window.wait() == 0
    got = open("got", encoding="utf-8").read().splitlines()
    [learned] = sessions()
    wrong = [(text, line) for (_, text), line in zip(learned, got) if text != line.strip()]
    assert len(learned) == lines and not wrong, (len(learned), wrong)


def test_an_abandoned_session_is_not_learned():
    for key in "\x03", "\x04", "no\x17\x04":
        window = Window(*BILLING)
        window.expect("Client: ")
        window.type(ACME)
        window.expect("Another? (y/n) ")
        window.type(key)
        assert window.wait() == 0
        assert "this session didn't finish" in window.errors()
    window = Window("sh", "-c", 'printf "Client: "; read name; exit 1')
    window.expect("Client: ")
    window.type("Acme\r")
    assert window.wait() == 1
    assert sessions() == []


def test_a_line_is_learned_whole_after_ctrl_z_and_fg():
    # The shell's job control needs the terminal as its standard error.
    shell = Window("-c", "exec bash --norc -i 2>&1", program="/bin/sh", PS1="ready> ",
                   WRAPPER=WRAPPER, ASK='printf "Client: "; read c; echo "Read $c."')
    shell.expect("ready> ")
    shell.type('"$WRAPPER" sh -c "$ASK"\r')
    shell.expect("Client: ")
    shell.type("Bo")
    shell.expect("Bo")
    shell.type("\x1a")
    shell.match(r'Stopped +"\$WRAPPER"')
    shell.expect("ready> ")
    shell.type("fg\r")
    shell.expect('"$ASK"\r\n')
    assert eventually(shell.reads_keys)
    shell.type("lt\r")
    shell.expect("Read Bolt.")
    shell.expect("ready> ")
    shell.type("exit\r")
    assert shell.wait() == 0
    assert sessions() == [[("Client", "Bolt")]], sessions()


def test_the_terminals_reply_to_a_query_is_passed_on_at_once_and_not_learned():
    script = r"""if True:
        import os, select, termios, tty
        lines = termios.tcgetattr(0)
        tty.setraw(0)
        os.write(1, b"\x1b[6n")
        reply = os.read(0, 100)
        while select.select([0], [], [], 0.2)[0]:
            reply += os.read(0, 100)
        open("reply", "wb").write(reply)
        termios.tcsetattr(0, termios.TCSANOW, lines)
        input("Client: ")
    """
    window = Window(sys.executable, "-c", script)
    window.expect("\x1b[6n")
    start = time.monotonic()
    window.type("\x1b[12;1R")
    window.expect("Client: ")
    assert time.monotonic() - start < 5  # A key would have been held for that long.
    window.type("Acme\r")
    assert window.wait() == 0
    assert open("reply", "rb").read() == b"\x1b[12;1R"
    assert sessions() == [[("Client", "Acme")]] and records("entered") == []


def test_a_number_is_saved_before_the_program_has_it():
    find_wrapper = "read _ _ _ wrapper _ < /proc/$PPID/stat"  # It's the leader's parent.
    window = Window("sh", "-c", find_wrapper + '; printf "Number: "; read number; kill -9 $wrapper')
    window.expect("Number: ")
    window.type("1041\r")
    assert window.wait() == -signal.SIGKILL
    assert records("entered") == [{"question": "Number", "text": "1041"}]


def test_a_password_is_not_saved():
    masked = 'printf "PIN: "; while read -s -n1 c && [ -n "$c" ]; do printf "*"; pin=$pin$c; done'
    for ask in 'read -s -p "PIN: " pin', 'stty -icanon -echo; ' + masked:
        window = Window("bash", "-c", ask + '; test "$pin" = 4321')
        window.expect("PIN: ")
        window.type("4321\r")
        assert window.wait() == 0
        assert b"4321" not in window.output
    assert open(HISTORY).read() == ""


def test_a_password_that_is_typed_while_the_program_starts_is_not_saved():
    window = Window("bash", "-c", 'echo > started; sleep 1.5; read -s -p "Password: " word; test $word = hunter2x')
    assert eventually(lambda: os.path.exists("started"))
    time.sleep(0.3)
    window.type("hunter2x\r")
    assert window.wait() == 0
    assert b"hunter" not in window.output, window.output
    assert open(HISTORY).read() == ""


run_tests(globals())
