#!/usr/bin/env python3
"""Plays at a real pseudo-terminal, since the simulated one never shows typing."""
import fcntl
import itertools
import os
import select
import shlex
import signal
import subprocess
import termios
import time

PROGRAM = os.environ["PROGRAM"]
TWO_PILOTS = [PROGRAM, "--seed", "3", "--pilots", "Ann,Bob"]
WAIT = b"(Press Enter.)\r\n"
PROMPT = b"help, quit)\r\n"
PATIENCE = 30
AT_ONCE = 1.5  # The runtime itself gives up on unread output after 2 seconds.


def read_until(source, is_enough):
    shown = b""
    while not is_enough(shown):
        assert select.select([source], [], [], PATIENCE)[0], shown
        shown += os.read(source, 65536)
    return shown


class Terminal:
    def __init__(self, command, **options):
        self.keys, self.tty = os.openpty()
        self.first_mode = termios.tcgetattr(self.tty)
        self.screen = b""
        self.is_full = False
        streams = {"stdin": self.tty, "stdout": self.tty, "stderr": self.tty, **options}
        self.process = subprocess.Popen(
            command, start_new_session=True, preexec_fn=self.attach, **streams
        )

    def attach(self):
        fcntl.ioctl(self.tty, termios.TIOCSCTTY, 0)
        for kind in signal.SIGINT, signal.SIGQUIT, signal.SIGHUP, signal.SIGTSTP:
            signal.signal(kind, signal.SIG_DFL)

    def type(self, keys, until):
        """Returns what reaches the screen, which has to come to end with `until`."""
        os.write(self.keys, keys)
        shown = read_until(self.keys, lambda shown: shown.endswith(until))
        self.screen += shown
        return shown

    def reach_bob(self, at_wait=b"", pick=b"w"):
        self.type(b"", WAIT)
        self.type(at_wait + b"\r", PROMPT)
        self.type(pick + b"\r", PROMPT)
        return self

    def is_showing_typing(self):
        return bool(termios.tcgetattr(self.tty)[3] & termios.ECHO)

    def hold_up_output(self, keys=b"\r" + b"look\r" * 60):
        """Asks for more than a pipe or a terminal holds, and reads none of it."""
        self.is_full = self.process.stdout is None
        output = self.process.stdout or self.keys
        assert select.select([output], [], [], PATIENCE)[0]
        os.write(self.keys, keys)
        time.sleep(0.5)
        return self

    def interrupt(self, how, pid=None):
        if isinstance(how, bytes):
            os.write(self.keys, how)
        else:
            os.kill(pid or self.process.pid, how)

    def expect_restored(self, *exit_codes, within=PATIENCE, is_quiet=True):
        """It ends, and leaves the terminal as it found it. If it's quiet, nothing more is shown."""
        assert self.process.wait(within) in exit_codes, self.process.returncode
        assert termios.tcgetattr(self.tty) == self.first_mode
        while not is_quiet and select.select([self.keys], [], [], 0.1)[0]:
            os.read(self.keys, 65536)
        assert self.type(b"ls", b"ls") == b"ls"


class Bash(Terminal):
    def __init__(self):
        settings = {**os.environ, "PS1": "$ ", "TERM": "dumb", "HISTFILE": ""}
        super().__init__(["bash", "--norc", "-i"], env=settings)
        self.type(b"", b"$ ")

    def start(self, command, suffix=""):
        """Returns the pid of the command, which takes the place of a shell that tells it."""
        launcher = ["sh", "-c", 'echo $$ > pid; exec "$@"', "sh"]
        open("pid", "w").close()
        os.write(self.keys, f"{shlex.join(launcher + command)}{suffix}\r".encode())
        eventually(lambda: os.path.getsize("pid") > 0)
        return int(open("pid").read())

    def read_to(self, text):
        return read_until(self.keys, lambda shown: text in shown)

    def run(self, line):
        os.write(self.keys, line + b"; echo do''ne\r")
        return self.read_to(b"done\r\n")

    def expect_gone(self, pid):
        try:
            eventually(lambda: state_of(pid) in ("", "Z"), AT_ONCE)
        except AssertionError:
            os.kill(pid, signal.SIGKILL)
            raise
        assert b" echo " in self.run(b"stty -a")
        os.write(self.keys, b"exit\r")
        self.process.wait(PATIENCE)


def state_of(pid):
    listing = subprocess.run(["ps", "-o", "stat=", "-p", str(pid)], capture_output=True, text=True)
    return listing.stdout.strip()[:1]


def eventually(is_done, seconds=PATIENCE):
    deadline = time.monotonic() + seconds
    while not is_done():
        assert time.monotonic() < deadline
        time.sleep(0.01)


def test_typing_is_hidden():
    screens = set()
    for at_wait, pick in (b"hl", b"w"), (b"cr", b"dive left"), (b"", b"hr\x7fl"):
        game = Terminal(TWO_PILOTS).reach_bob(at_wait, pick)
        game.type(b"quit\r", b"--seed 3\r\n")
        game.expect_restored(0)
        screens.add(game.screen)
    piped = subprocess.run(TWO_PILOTS, input=b"w\n", capture_output=True).stdout
    assert [screen.replace(WAIT, b"") for screen in screens] == [
        piped.replace(b"\n", b"\r\n") + b"ls"
    ]


def test_typing_is_shown_after_ctrl_d():
    game = Terminal(TWO_PILOTS).reach_bob()
    assert b"wingover" not in game.type(b"\x04", b"--seed 3\r\n")
    game.expect_restored(0)


def test_typing_is_shown_after_its_pipe_is_closed():
    game = Terminal(TWO_PILOTS, stdout=subprocess.PIPE)
    eventually(lambda: not game.is_showing_typing())
    game.process.stdout.close()
    os.write(game.keys, b"\r")
    assert game.process.wait(PATIENCE) != 0
    assert termios.tcgetattr(game.tty) == game.first_mode


def test_typing_is_hidden_again_after_a_stop():
    game = Terminal(TWO_PILOTS).reach_bob()
    game.process.send_signal(signal.SIGSTOP)
    os.waitpid(game.process.pid, os.WUNTRACED)
    termios.tcsetattr(game.tty, termios.TCSANOW, game.first_mode)  # As a shell does.
    game.process.send_signal(signal.SIGCONT)
    eventually(lambda: not game.is_showing_typing())
    assert game.type(b"cr\r", WAIT).startswith(b"\r\nAnn: wingover")
    game.type(b"quit\r", b"--seed 3\r\n")
    game.expect_restored(0)


def test_ctrl_z_gives_the_terminal_back_until_fg():
    script = 'set -m; "$@"; echo stopped; read line; fg > /dev/null'
    game = Terminal(["sh", "-c", script, "sh", *TWO_PILOTS]).reach_bob()
    game.type(b"hl\x1a", b"stopped\r\n")
    assert game.type(b"ls\r", b"\r\n") == b"ls\r\n"
    eventually(lambda: not game.is_showing_typing())
    assert b"\nBob: climb right" in game.type(b"cr\r", WAIT)
    game.type(b"quit\r", b"--seed 3\r\n")
    game.expect_restored(0)


def test_every_way_to_end_it_works_whatever_it_is_doing():
    def start(**options):
        return Terminal(TWO_PILOTS, **options)

    def at_a_wait():
        game = start()
        game.type(b"", WAIT)
        return game

    def after_the_input_ends():
        """The pipe is filled from outside, so that it's the album that's held up."""
        reading, writing = os.pipe()
        game = start(stdout=writing)
        read_until(reading, lambda shown: shown.endswith(WAIT))
        while select.select([], [writing], [], 0)[1]:
            os.write(writing, b"x" * select.PIPE_BUF)
        os.write(game.keys, b"\x04")
        time.sleep(0.2)
        return game

    states = [
        at_a_wait,
        lambda: start().reach_bob(),
        lambda: start(stdout=subprocess.PIPE).hold_up_output(),
        lambda: start().hold_up_output(),
        after_the_input_ends,
    ]
    signals = signal.SIGINT, signal.SIGQUIT, signal.SIGTERM, signal.SIGHUP
    keys = {b"\x03": signal.SIGINT, b"har\x03": signal.SIGINT, b"\x1c": signal.SIGQUIT}
    ways = {**keys, **{kind: kind for kind in signals}}
    for number, reach in enumerate(states):
        for how, kind in ways.items():
            game = reach()
            game.interrupt(how)

            # On a busy machine the runtime may exit with 131 before its own SIGQUIT has ended it.
            # A shell reports the two alike.
            endings = (-kind, 131) if kind == signal.SIGQUIT else (-kind,)

            # When it's sent SIGQUIT, the runtime may print a line about what it was waiting for.
            is_quiet = not game.is_full and how != signal.SIGQUIT
            try:
                game.expect_restored(*endings, within=AT_ONCE, is_quiet=is_quiet)
            except AssertionError as failure:
                raise AssertionError(f"in state {number}, after {how}") from failure


def test_kill_ends_it_however_it_left_the_foreground():
    stops = b"\x1a", signal.SIGTSTP, signal.SIGSTOP, "&"
    kills = b"jobs; kill -TERM %1", b"jobs; kill -HUP %1"
    plain_kill = b"\x1a", 1, b"kill %1"  # Ctrl-Z, bg and kill, with no `jobs` between.
    for stop, continues, kill in [plain_kill, *itertools.product(stops, (0, 1, 2), kills)]:
        shell = Bash()
        pid = shell.start(TWO_PILOTS, " &" if stop == "&" else "")
        if stop != "&":
            shell.read_to(WAIT)
            shell.interrupt(stop, pid)
            shell.read_to(b"Stopped")
        for _ in range(continues):
            eventually(lambda: state_of(pid) == "T")
            shell.run(b"bg")
        eventually(lambda: state_of(pid) == "T")
        shell.run(kill)
        shell.expect_gone(pid)


def test_keys_typed_while_output_is_held_up_are_kept():
    lines = [b"look"] * 60 + [b"look hl", b"w", b"quit"]
    game = Terminal(TWO_PILOTS, stdout=subprocess.PIPE).hold_up_output()
    os.write(game.keys, b"look hr\x7fl\rdive\x15w\rquit\r")
    output = game.process.communicate(timeout=PATIENCE)[0]
    game.expect_restored(0)
    piped = subprocess.run(TWO_PILOTS, input=b"\n".join(lines), capture_output=True).stdout
    assert output.replace(WAIT, b"") == piped.replace(b"\n", b"\r\n")


def test_typing_is_shown_against_the_computer():
    game = Terminal([PROGRAM, "--seed", "3"])
    game.type(b"", WAIT)
    assert game.type(b"hl\r", PROMPT).startswith(b"hl\r\n")
    assert game.type(b"quit\r", b"--seed 3\r\n").startswith(b"quit\r\n")
    game.expect_restored(0)


for name, test in list(globals().items()):
    if name.startswith("test_"):
        test()
