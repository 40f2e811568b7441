#!/usr/bin/env python3
"""The wrapped program behaves as it does on a terminal of its own."""
import os
import signal
import time

from harness import PATIENCE, Window, run_tests


def test_conversation_and_exit_code():
    window = Window("sh", "-c", 'test -t 0 && printf "Name: "; read name; echo "Hi $name"; exit 3')
    window.expect("Name: ")
    window.type("Idx\x7fa\r")
    window.expect("Hi Ida\r\n")
    assert window.wait() == 3


def test_programs_that_cannot_start():
    window = Window("no-such-billing")
    assert window.wait() == 127
    assert "no-such-billing: no such program" in window.errors()
    open("notes", "w").close()
    assert Window("./notes").wait() == 126


def test_window_size():
    script = 'trap "stty size; exit" WINCH; stty size; while :; do sleep 0.05; done'
    window = Window("sh", "-c", script, columns=61)
    window.expect("24 61")
    window.resize(100, 30)
    window.expect("30 100")
    assert window.wait() == 0


def test_ctrl_c_reaches_the_program():
    window = Window("sh", "-c", 'printf "Name: "; read name')
    window.expect("Name: ")
    window.type("\x03")
    assert window.wait() == 128 + signal.SIGINT


def test_a_signal_is_passed_on():
    script = 'trap "echo > cleaned; exit" TERM; echo ready; while :; do sleep 0.05; done'
    window = Window("sh", "-c", script)
    window.expect("ready")
    os.kill(window.pid, signal.SIGTERM)
    assert window.wait() == -signal.SIGTERM
    assert os.path.exists("cleaned")


def test_closing_the_window_ends_both():
    window = Window("sh", "-c", 'echo "pid $$."; read name')
    child = int(window.match(r"pid (\d+)\.")[1])
    os.close(window.terminal)
    assert os.waitstatus_to_exitcode(os.waitpid(window.pid, 0)[1]) == -signal.SIGHUP
    assert not os.path.exists(f"/proc/{child}")


def test_all_output_arrives():
    window = Window("seq", "200000")
    assert window.wait() == 0
    expected = b"".join(b"%d\r\n" % n for n in range(1, 200001))
    same = len(os.path.commonprefix([expected, window.output]))
    assert same == len(expected), (same, window.output[same - 20:same + 200])


def test_a_long_paste_arrives_whole():
    text = "0123456789" * 2000
    window = Window("sh", "-c", f"stty raw -echo; printf 'Paste: '; sleep 0.5; head -c {len(text)} > got")
    window.expect("Paste: ")
    window.type(text)
    assert window.wait() == 0
    assert open("got").read() == text


def test_a_viewer_that_stays_open_is_not_waited_for():
    window = Window("sh", "-c", 'trap "" HUP; sleep 30 & echo $! > viewer; echo printed')
    window.expect("printed")
    assert window.wait() == 0
    os.kill(int(open("viewer").read()), signal.SIGKILL)


def eventually(condition):
    deadline = time.monotonic() + PATIENCE
    while not condition() and time.monotonic() < deadline:
        time.sleep(0.05)
    return condition()


def is_written(path):
    return os.path.exists(path) and open(path).read() == "done\n"


def test_a_pdf_is_made_in_the_background():
    script = "printf 'Client: '; read c; (sleep 3; echo done > out.pdf) & echo Printing"
    window = Window("sh", "-c", script)
    window.expect("Client: ")
    window.type("Acme\r")
    window.expect("Printing")
    assert window.wait() == 0 and not os.path.exists("out.pdf")
    assert eventually(lambda: is_written("out.pdf"))


run_tests(globals())
