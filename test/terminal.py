#!/usr/bin/env python3
"""Plays at a real pseudo-terminal, since the simulated one never shows typing."""
import fcntl
import itertools
import os
import select
import shlex
import signal
import subprocess
import termios
import time

PROGRAM = os.environ["PROGRAM"]
TWO_PILOTS = [PROGRAM, "--seed", "3", "--pilots", "Ann,Bob"]
WAIT = b"(Press Enter.)\r\n"
PROMPT = b"help, quit)\r\n"
PATIENCE = 30
AT_ONCE = 1.5  # The runtime itself gives up on unread output after 2 seconds.


class Terminal:
    def __init__(self, command, **options):
        self.keys, self.tty = os.openpty()
        self.first_mode = termios.tcgetattr(self.tty)
        self.screen = b""
        streams = {"stdin": self.tty, "stdout": self.tty, "stderr": self.tty, **options}
        self.process = subprocess.Popen(
            command, start_new_session=True, preexec_fn=self.attach, **streams
        )

    def attach(self):
        fcntl.ioctl(self.tty, termios.TIOCSCTTY, 0)
        for kind in signal.SIGINT, signal.SIGQUIT, signal.SIGHUP, signal.SIGTSTP:
            signal.signal(kind, signal.SIG_DFL)

    def type(self, keys, until):
        """Returns what reaches the screen, which has to come to end with `until`."""
        os.write(self.keys, keys)
        shown = b""
        while not shown.endswith(until):
            assert select.select([self.keys], [], [], PATIENCE)[0], (keys, shown)
            shown += os.read(self.keys, 65536)
        self.screen += shown
        return shown

    def reach_bob(self, at_wait=b"", pick=b"w"):
        self.type(b"", WAIT)
        self.type(at_wait + b"\r", PROMPT)
        self.type(pick + b"\r", PROMPT)
        return self

    def is_showing_typing(self):
        return bool(termios.tcgetattr(self.tty)[3] & termios.ECHO)

    def hold_up_output(self, keys=b"\r" + b"look\r" * 60):
        """Asks for more than a pipe or a terminal holds, and reads none of it."""
        output = self.process.stdout or self.keys
        assert select.select([output], [], [], PATIENCE)[0]
        os.write(self.keys, keys)
        time.sleep(0.5)
        return self

    def interrupt(self, how, pid=None):
        if isinstance(how, bytes):
            os.write(self.keys, how)
        else:
            os.kill(pid or self.process.pid, how)

    def expect_restored(self, exit_code):
        assert self.process.wait(PATIENCE) == exit_code, self.process.returncode
        assert termios.tcgetattr(self.tty) == self.first_mode
        assert self.type(b"ls", b"ls") == b"ls"


class Bash(Terminal):
    def __init__(self):
        settings = {**os.environ, "PS1": "$ ", "TERM": "dumb", "HISTFILE": ""}
        super().__init__(["bash", "--norc", "-i"], env=settings)
        self.type(b"", b"$ ")

    def start(self, command, suffix=""):
        """Returns the pid of the command, which takes the place of a shell that tells it."""
        launcher = ["sh", "-c", 'echo $$ > pid; exec "$@"', "sh"]
        open("pid", "w").close()
        os.write(self.keys, f"{shlex.join(launcher + command)}{suffix}\r".encode())
        eventually(lambda: os.path.getsize("pid") > 0)
        return int(open("pid").read())

    def read_to(self, text):
        shown = b""
        while text not in shown:
            assert select.select([self.keys], [], [], PATIENCE)[0], (text, shown)
            shown += os.read(self.keys, 65536)
        return shown

    def run(self, line):
        os.write(self.keys, line + b"; echo do''ne\r")
        return self.read_to(b"done\r\n")

    def expect_gone(self, pid):
        try:
            eventually(lambda: state_of(pid) in ("", "Z"), AT_ONCE)
        except AssertionError:
            os.kill(pid, signal.SIGKILL)
            raise
        assert b" echo " in self.run(b"stty -a")
        os.write(self.keys, b"exit\r")
        self.process.wait(PATIENCE)


def state_of(pid):
    listing = subprocess.run(["ps", "-o", "stat=", "-p", str(pid)], capture_output=True, text=True)
    return listing.stdout.strip()[:1]


def eventually(is_done, seconds=PATIENCE):
    deadline = time.monotonic() + seconds
    while not is_done():
        assert time.monotonic() < deadline
        time.sleep(0.01)


def test_typing_is_hidden():
    screens = set()
    for at_wait, pick in (b"hl", b"w"), (b"cr", b"dive left"), (b"", b"hr\x7fl"):
        game = Terminal(TWO_PILOTS).reach_bob(at_wait, pick)
        game.type(b"quit\r", b"--seed 3\r\n")
        game.expect_restored(0)
        screens.add(game.screen)
    piped = subprocess.run(TWO_PILOTS, input=b"w\n", capture_output=True).stdout
    assert [screen.replace(WAIT, b"") for screen in screens] == [
        piped.replace(b"\n", b"\r\n") + b"ls"
    ]


def test_typing_is_shown_however_it_ends():
    game = Terminal(TWO_PILOTS).reach_bob()
    assert b"wingover" not in game.type(b"\x04", b"--seed 3\r\n")
    game.expect_restored(0)

    game = Terminal(TWO_PILOTS).reach_bob()
    os.write(game.keys, b"har\x03")
    game.expect_restored(-signal.SIGINT)

    for kind in signal.SIGINT, signal.SIGTERM, signal.SIGHUP:
        game = Terminal(TWO_PILOTS).reach_bob()
        game.process.send_signal(kind)
        game.expect_restored(-kind)

    game = Terminal(TWO_PILOTS, stdout=subprocess.PIPE)
    eventually(lambda: not game.is_showing_typing())
    game.process.stdout.close()
    os.write(game.keys, b"\r")
    assert game.process.wait(PATIENCE) != 0
    assert termios.tcgetattr(game.tty) == game.first_mode


def test_typing_is_hidden_again_after_a_stop():
    game = Terminal(TWO_PILOTS).reach_bob()
    game.process.send_signal(signal.SIGSTOP)
    os.waitpid(game.process.pid, os.WUNTRACED)
    termios.tcsetattr(game.tty, termios.TCSANOW, game.first_mode)  # As a shell does.
    game.process.send_signal(signal.SIGCONT)
    eventually(lambda: not game.is_showing_typing())
    assert game.type(b"cr\r", WAIT).startswith(b"\r\nAnn: wingover")
    game.type(b"quit\r", b"--seed 3\r\n")
    game.expect_restored(0)


def test_ctrl_z_gives_the_terminal_back_until_fg():
    script = 'set -m; "$@"; echo stopped; read line; fg > /dev/null'
    game = Terminal(["sh", "-c", script, "sh", *TWO_PILOTS]).reach_bob()
    game.type(b"hl\x1a", b"stopped\r\n")
    assert game.type(b"ls\r", b"\r\n") == b"ls\r\n"
    eventually(lambda: not game.is_showing_typing())
    assert b"\nBob: climb right" in game.type(b"cr\r", WAIT)
    game.type(b"quit\r", b"--seed 3\r\n")
    game.expect_restored(0)


def test_it_ends_while_a_pipe_holds_up_its_output():
    for how, kind in (b"\x03", signal.SIGINT), (signal.SIGTERM, signal.SIGTERM):
        game = Terminal(TWO_PILOTS, stdout=subprocess.PIPE).hold_up_output()
        game.interrupt(how)
        game.process.wait(AT_ONCE)
        game.expect_restored(-kind)


def test_every_way_to_end_it_works_whatever_it_is_doing():
    def start(**options):
        return Terminal(TWO_PILOTS, **options)

    def at_a_wait():
        game = start()
        game.type(b"", WAIT)
        return game

    def after_the_input_ends():
        """The pipe is filled from outside, so that it's the album that's held up."""
        reading, writing = os.pipe()
        game = start(stdout=writing)
        shown = b""
        while not shown.endswith(WAIT):
            shown += os.read(reading, 65536)
        while select.select([], [writing], [], 0)[1]:
            os.write(writing, b"x" * select.PIPE_BUF)
        os.write(game.keys, b"\x04")
        time.sleep(0.2)
        return game

    states = [
        at_a_wait,
        lambda: start().reach_bob(),
        lambda: start(stdout=subprocess.PIPE).hold_up_output(),
        lambda: start().hold_up_output(),
        after_the_input_ends,
    ]
    signals = signal.SIGINT, signal.SIGQUIT, signal.SIGTERM, signal.SIGHUP
    ways = {b"\x03": signal.SIGINT, b"\x1c": signal.SIGQUIT, **{kind: kind for kind in signals}}
    for number, reach in enumerate(states):
        for how, kind in ways.items():
            game = reach()
            game.interrupt(how)

            # On a busy machine the runtime may exit with 131 before its own SIGQUIT has ended it.
            # A shell reports the two alike.
            endings = (-kind, 131) if kind == signal.SIGQUIT else (-kind,)
            assert game.process.wait(AT_ONCE) in endings, (number, how, game.process.returncode)
            assert termios.tcgetattr(game.tty) == game.first_mode, (number, how)


def test_kill_ends_it_however_it_left_the_foreground():
    stops = b"\x1a", signal.SIGTSTP, signal.SIGSTOP, "&"
    for stop, continues, kind in itertools.product(stops, (0, 1, 2), (b"TERM", b"HUP")):
        shell = Bash()
        pid = shell.start(TWO_PILOTS, " &" if stop == "&" else "")
        if stop != "&":
            shell.read_to(WAIT)
            shell.interrupt(stop, pid)
            shell.read_to(b"Stopped")
        for _ in range(continues):
            eventually(lambda: state_of(pid) == "T")
            shell.run(b"bg")
        eventually(lambda: state_of(pid) == "T")
        shell.run(b"jobs; kill -" + kind + b" %1")
        shell.expect_gone(pid)


def test_keys_typed_while_output_is_held_up_are_kept():
    lines = [b"look"] * 60 + [b"look hl", b"w", b"quit"]
    game = Terminal(TWO_PILOTS, stdout=subprocess.PIPE).hold_up_output()
    os.write(game.keys, b"look hr\x7fl\rdive\x15w\rquit\r")
    output = game.process.communicate(timeout=PATIENCE)[0]
    game.expect_restored(0)
    piped = subprocess.run(TWO_PILOTS, input=b"\n".join(lines), capture_output=True).stdout
    assert output.replace(WAIT, b"") == piped.replace(b"\n", b"\r\n")


def test_kill_ends_it_after_ctrl_z_and_bg():
    shell = Bash()
    pid = shell.start(TWO_PILOTS)
    shell.read_to(WAIT)
    shell.type(b"\x1a", b"$ ")
    shell.run(b"bg")
    eventually(lambda: state_of(pid) == "T")
    shell.run(b"kill %1")
    shell.expect_gone(pid)


def test_typing_is_shown_against_the_computer():
    game = Terminal([PROGRAM, "--seed", "3"])
    game.type(b"", WAIT)
    assert game.type(b"hl\r", PROMPT).startswith(b"hl\r\n")
    assert game.type(b"quit\r", b"--seed 3\r\n").startswith(b"quit\r\n")
    game.expect_restored(0)


for name, test in list(globals().items()):
    if name.startswith("test_"):
        test()
