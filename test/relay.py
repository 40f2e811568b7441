#!/usr/bin/env python3
"""The wrapped program behaves as it does on a terminal of its own."""
import os
import signal
import sys

from harness import Window, eventually, run_tests


def test_conversation_and_exit_code():
    window = Window("sh", "-c", 'test -t 0 && printf "Name: "; read name; echo "Hi $name"; exit 3')
    window.expect("Name: ")
    window.type("Idx\x7fa\r")
    window.expect("Hi Ida\r\n")
    assert window.wait() == 3


def test_programs_that_cannot_start():
    window = Window("no-such-billing")
    assert window.wait() == 127
    assert "no-such-billing: no such program" in window.errors()
    open("notes", "w").close()
    assert Window("./notes").wait() == 126


def test_window_size():
    script = 'trap "stty size; exit" WINCH; stty size; while :; do sleep 0.05; done'
    window = Window("sh", "-c", script, columns=61)
    window.expect("24 61")
    window.resize(100, 30)
    window.expect("30 100")
    assert window.wait() == 0


def test_ctrl_c_reaches_the_program():
    window = Window("sh", "-c", 'printf "Name: "; read name')
    window.expect("Name: ")
    window.type("\x03")
    assert window.wait() == 128 + signal.SIGINT


def test_a_signal_is_passed_on():
    script = 'trap "echo > cleaned; exit" TERM; echo ready; while :; do sleep 0.05; done'
    window = Window("sh", "-c", script)
    window.expect("ready")
    os.kill(window.pid, signal.SIGTERM)
    assert window.wait() == -signal.SIGTERM
    assert os.path.exists("cleaned")


def test_closing_the_window_ends_both():
    window = Window("sh", "-c", 'echo "pid $$."; read name')
    child = int(window.match(r"pid (\d+)\.")[1])
    os.close(window.terminal)
    assert os.waitstatus_to_exitcode(os.waitpid(window.pid, 0)[1]) == -signal.SIGHUP
    assert not os.path.exists(f"/proc/{child}")


def test_all_output_arrives():
    window = Window("seq", "200000")
    assert window.wait() == 0
    expected = b"".join(b"%d\r\n" % n for n in range(1, 200001))
    same = len(os.path.commonprefix([expected, window.output]))
    assert same == len(expected), (same, window.output[same - 20:same + 200])


def test_a_long_paste_arrives_whole():
    text = "0123456789" * 2000
    window = Window("sh", "-c", f"stty raw -echo; printf 'Paste: '; sleep 0.5; head -c {len(text)} > got")
    window.expect("Paste: ")
    window.type(text)
    assert window.wait() == 0
    assert open("got").read() == text


def test_a_viewer_that_stays_open_is_not_waited_for():
    window = Window("sh", "-c", 'trap "" HUP; sleep 30 & echo $! > viewer; echo printed')
    window.expect("printed")
    assert window.wait() == 0
    os.kill(int(open("viewer").read()), signal.SIGKILL)


def is_written(path):
    return os.path.exists(path) and open(path).read() == "done\n"


def is_running(pid):
    try:
        return open(f"/proc/{pid}/stat").read().rsplit(") ", 1)[1][0] != "Z"
    except (FileNotFoundError, ProcessLookupError):
        return False


def test_a_signal_or_ctrl_c_ends_the_jobs_too():
    for stop in [signal.SIGTERM, signal.SIGHUP, signal.SIGINT, signal.SIGKILL, "\x03"]:
        window = Window("sh", "-c", 'sleep 60 & printf "$$ and $!: "; read name')
        pids = [int(pid) for pid in window.match(r"(\d+) and (\d+): ").groups()]
        if stop == "\x03":
            window.type(stop)
            assert window.wait() == 128 + signal.SIGINT
        else:
            os.kill(window.pid, stop)
            assert window.wait() == -stop
        assert eventually(lambda: not any(map(is_running, pids))), stop


def test_the_program_has_its_terminal_and_is_not_left_suspended():
    script = """if True:
        import os, signal
        os.kill(0, signal.SIGTSTP)
        assert os.tcgetpgrp(os.open("/dev/tty", os.O_RDWR)) == os.getpid()
        assert all(os.isatty(stream) and os.get_blocking(stream) for stream in range(3))
        assert not any(name.startswith("SAME_ANSWERS") for name in os.environ)
    """
    window = Window(sys.executable, "-c", script)
    assert window.wait() == 0, window.output


def test_any_job_outlives_a_program_that_exits():
    # It only finishes once the wrapper has gone, and gives up after a minute.
    with open("job", "w") as job:
        job.write('for _ in $(seq 600); do sleep 0.1; test -e gone && exec echo done > "$1"; done')
    starts = [
        ("sh", 'sh job "$0" & exit "$1"'),
        ("sh", '(sh job "$0" | cat &) ; exit "$1"'),
        ("sh", 'set -m; sh job "$0" & exit "$1"'),
        ("sh", 'sh job "$0" > /dev/null 2>&1 & exec sh -c "exit $1"'),
        (sys.executable, "import subprocess, sys; subprocess.Popen(['sh', 'job', sys.argv[1]]);"
                         "sys.exit(int(sys.argv[2]))"),
    ]
    files = []
    for program, script in starts:
        for code in [0, 3, 127]:
            files.append(f"{len(files)}.pdf")
            assert Window(program, "-c", script, files[-1], str(code)).wait() == code
    open("gone", "w").close()
    assert eventually(lambda: all(map(is_written, files))), os.listdir()


def test_a_pdf_is_made_in_the_background():
    script = "printf 'Client: '; read c; (sleep 3; echo done > out.pdf) & echo Printing"
    window = Window("sh", "-c", script)
    window.expect("Client: ")
    window.type("Acme\r")
    window.expect("Printing")
    assert window.wait() == 0 and not os.path.exists("out.pdf")
    assert eventually(lambda: is_written("out.pdf"))


run_tests(globals())
