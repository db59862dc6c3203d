"""Notices when a pricing file looks outside itself, for another file, a variable or a module.

The sandbox hides those, so the file would fall back to rates that the register doesn't use.
It also notices when the file asks to quit, which would leave no process to say so.
"""
import builtins
import importlib
import importlib.util
import os
import signal
import sys
import threading
import traceback

# Python raises these audit events with a path as their first argument.
PATH_EVENTS = {"open", "os.listdir", "os.scandir", "glob.glob", "sqlite3.connect"}

# What Python looks at inside these is for its own use: to import a module, to quote a line of code,
# to spell out a path or to make a folder.
OWN_BUSINESS = (
    f"{__name__}.importing", "warnings.", "traceback.", "inspect.",
    "posixpath.realpath", "pathlib.resolve", "os.makedirs", "pathlib.mkdir",
)

ENDING_SIGNALS = {each for each in signal.Signals if each.name in ("SIGABRT", "SIGKILL", "SIGSEGV", "SIGTERM")}
WAY_OUT = "a way out"  # This is what a file that quits is said to look for.


class Seen(BaseException):
    """Stops the file, which might otherwise wait for ever for what it looked for."""


class Lookout:
    """Watches code with the given file name until the process ends, since an audit hook can't be removed."""

    def __init__(self, file_name):
        self.file_name = file_name
        self.thread = threading.get_ident()
        self.looks = []  # Each is a line, and what it looked for.

        sys.addaudithook(self.audit)
        for name in "stat", "lstat", "access":
            self.watch(os, name, lambda path, *_, **__: path_words(path))
        self.watch(type(os.environ), "__getitem__", lambda _, key: f"the environment variable {quoted(key)}")
        self.watch(type(os.environ), "__iter__", lambda _: "the environment variables")
        for owner, name in [(builtins, "__import__"), (importlib, "__import__"),
                            (importlib, "import_module"), (importlib.util, "find_spec")]:
            self.watch_imports(owner, name)
        for name in "_exit", "abort", "execv", "execve":
            self.watch(os, name, lambda *_, **__: WAY_OUT)
        self.watch(os, "kill", lambda process, number: way_out(number) if process == os.getpid() else None)
        self.watch(signal, "raise_signal", way_out)

    def audit(self, event, arguments):
        if event in PATH_EVENTS and not (event == "open" and arguments[2] & os.O_WRONLY):
            self.notice(path_words(arguments[0]))

    def watch(self, owner, name, describe):
        original = getattr(owner, name)

        def watched(*arguments, **keywords):
            self.notice(describe(*arguments, **keywords))
            return original(*arguments, **keywords)
        setattr(owner, name, watched)

    def watch_imports(self, owner, name):
        original = getattr(owner, name)

        def importing(*arguments, **keywords):
            module, found = module_name(*arguments, **keywords), None
            try:
                found = original(*arguments, **keywords)
                return found
            finally:
                # Only the standard library gets anywhere with a relative import, whose package is "".
                package = module.partition(".")[0]
                if found is None or not (package in sys.stdlib_module_names or package in ("", self.file_name)):
                    self.notice(f"the module {module!r}")
        setattr(owner, name, importing)

    def notice(self, what):
        if what is None:
            return
        # A thread that runs none of the file's code is put down to the line that's being loaded.
        for start in sys._getframe(2), sys._current_frames().get(self.thread):
            for frame, line in traceback.walk_stack(start):
                if frame.f_code.co_filename == self.file_name:
                    self.looks.append((line, what))
                    if threading.get_ident() == self.thread or what == WAY_OUT:
                        raise Seen
                    return
                if f"{frame.f_globals.get('__name__')}.{frame.f_code.co_name}".startswith(OWN_BUSINESS):
                    return


def way_out(signal_number):
    return WAY_OUT if signal_number in ENDING_SIGNALS else None


def quoted(name):
    return repr(os.fsdecode(name))


def path_words(path):
    """Returns None for a file that's open already, or for SQLite's database in memory."""
    return None if isinstance(path, int) or path == ":memory:" else quoted(path or ".")


def module_name(name, globals=None, locals=None, fromlist=(), level=0, package=None):
    """Takes the arguments of any of the functions that import."""
    return "." * level + (name or ", ".join(fromlist or ()))
