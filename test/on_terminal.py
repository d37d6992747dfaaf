"""Runs the built program on a real terminal, for every script that needs one."""
import os, pty, select, signal, tempfile, time

UP, CTRL_C, CTRL_D = "\x1b[A", "\x03", "\x04"

# This editor sets W in the sample's entry 0x04a, and copies the result to the file "saved".
SETS_W = 'edit() { sed -i /0x04a/s/P-U/PWU/ "$1"; cp "$1" saved; }; edit'


class Run:
    """A shell command that has a terminal and a temporary folder of its own."""

    def __init__(self, term, command='exec "$PROGRAM"', editor=SETS_W):
        self.folder = tempfile.mkdtemp(dir=os.getcwd())
        self.shown, self.seen = "", 0
        self.pid, self.terminal = pty.fork()
        if self.pid == 0:
            for number in signal.SIGINT, signal.SIGQUIT, signal.SIGHUP, signal.SIGPIPE:
                signal.signal(number, signal.SIG_DFL)
            os.environ.update(TERM=term, TMPDIR=self.folder, VISUAL=editor)
            os.execv("/bin/sh", ["sh", "-c", f"ulimit -c 0; {command}"])

    def type(self, keys):
        os.write(self.terminal, keys.encode())

    def read(self, seconds):
        """Takes some output, if any comes in time. Returns False once the terminal has no users."""
        if not select.select([self.terminal], [], [], seconds)[0]:
            return True
        try:
            data = os.read(self.terminal, 65536)
        except OSError:
            return False
        self.shown += data.decode(errors="replace")
        return data != b""

    def expect(self, text):
        """Waits until the output has the text, after what the last call waited for."""
        deadline = time.monotonic() + 30
        while text not in self.shown[self.seen:]:
            is_open = self.read(0.1)
            assert is_open and time.monotonic() < deadline, f"no {text!r}: {self.shown[-500:]!r}"
        self.seen = self.shown.index(text, self.seen) + len(text)

    def answer(self, question, keys):
        self.expect(question)
        self.type(keys)

    def exit_code(self):
        deadline = time.monotonic() + 30
        while self.read(0.1):
            assert time.monotonic() < deadline, f"the run didn't end: {self.shown[-500:]!r}"
        return self.close()

    def close(self):
        os.close(self.terminal)
        return os.waitstatus_to_exitcode(os.waitpid(self.pid, 0)[1])

    def expect_kept(self, text=None):
        """The only temporary file has this text, or else the saved one, and its name was shown."""
        names = os.listdir(self.folder)
        assert len(names) == 1, f"the temporary folder has {names}"
        path = f"{self.folder}/{names[0]}"
        assert f"Your table is in {path}. Give that as FILE to go on with it." in self.shown
        assert open(path).read() == (text or open("saved").read())
        assert os.stat(path).st_mode & 0o777 == 0o600
