"""Stops a pricing file that does either of two things as it loads.

One is to look outside itself, for another file, a variable or a module. The sandbox hides those, so the
file would fall back to rates that the register doesn't use. The other is to quit, which would leave no
process to say so.
"""
import builtins
import importlib
import importlib.util
import os
import signal
import sys
import threading
import traceback

# Python raises these audit events with a path as their first argument.
PATH_EVENTS = {"open", "os.listdir", "os.scandir", "glob.glob", "sqlite3.connect"}

# What Python looks at inside these is for its own use: to import a module, to quote a line of code,
# to spell out a path or to make a folder.
OWN_BUSINESS = (
    f"{__name__}.importing", "warnings.", "traceback.", "inspect.",
    "posixpath.realpath", "pathlib.resolve", "os.makedirs", "pathlib.mkdir",
)

ENDING_SIGNALS = {each for each in signal.Signals if each.name in ("SIGABRT", "SIGKILL", "SIGSEGV", "SIGTERM")}


class Look:
    """The file looks for something outside itself."""

    stops_other_threads = False  # The refusal can wait until the file has loaded.

    def __init__(self, what):
        self.reason = f"the file looks for {what} as it loads, so write its rates into a copy of the file"


class Quit:
    """The file asks to end the process."""

    stops_other_threads = True
    reason = "the file quits as it loads"


class Seen(BaseException):
    """Stops the file, which might otherwise quit, or wait for ever for what it looked for."""


class Lookout:
    """Watches code with the given file name until the process ends, since an audit hook can't be removed."""

    def __init__(self, file_name):
        self.file_name = file_name
        self.thread = threading.get_ident()
        self.seen = []  # Each is a line, and its Look or Quit.

        sys.addaudithook(self.audit)
        for name in "stat", "lstat", "access":
            self.watch(os, name, lambda path, *_, **__: look_for_path(path))
        self.watch(type(os.environ), "__getitem__", lambda _, key: Look(f"the environment variable {quoted(key)}"))
        self.watch(type(os.environ), "__iter__", lambda _: Look("the environment variables"))
        for owner, name in [(builtins, "__import__"), (importlib, "__import__"),
                            (importlib, "import_module"), (importlib.util, "find_spec")]:
            self.watch_imports(owner, name)
        for name in "_exit", "abort", "execv", "execve":
            self.watch(os, name, lambda *_, **__: Quit())
        self.watch(os, "kill", lambda process, number: quit_by(number) if process == os.getpid() else None)
        self.watch(signal, "raise_signal", quit_by)

    def audit(self, event, arguments):
        if event in PATH_EVENTS and not (event == "open" and arguments[2] & os.O_WRONLY):
            self.notice(look_for_path(arguments[0]))

    def watch(self, owner, name, act_of):
        """`act_of` takes a call's arguments, and returns its Look or Quit, or None if it's harmless."""
        original = getattr(owner, name)

        def watched(*arguments, **keywords):
            self.notice(act_of(*arguments, **keywords))
            return original(*arguments, **keywords)
        setattr(owner, name, watched)

    def watch_imports(self, owner, name):
        original = getattr(owner, name)

        def importing(*arguments, **keywords):
            module, found = module_name(*arguments, **keywords), None
            try:
                found = original(*arguments, **keywords)
                return found
            finally:
                # Only the standard library gets anywhere with a relative import, whose package is "".
                package = module.partition(".")[0]
                if found is None or not (package in sys.stdlib_module_names or package in ("", self.file_name)):
                    self.notice(Look(f"the module {module!r}"))
        setattr(owner, name, importing)

    def notice(self, act):
        if act is None:
            return
        # A thread that runs none of the file's code is put down to the line that's being loaded.
        for start in sys._getframe(2), sys._current_frames().get(self.thread):
            for frame, line in traceback.walk_stack(start):
                if frame.f_code.co_filename == self.file_name:
                    self.seen.append((line, act))
                    if threading.get_ident() == self.thread or act.stops_other_threads:
                        raise Seen
                    return
                if f"{frame.f_globals.get('__name__')}.{frame.f_code.co_name}".startswith(OWN_BUSINESS):
                    return


def quit_by(signal_number):
    return Quit() if signal_number in ENDING_SIGNALS else None


def quoted(name):
    return repr(os.fsdecode(name))


def look_for_path(path):
    """Returns None for a file that's open already, or for SQLite's database in memory."""
    return None if isinstance(path, int) or path == ":memory:" else Look(quoted(path or "."))


def module_name(name, globals=None, locals=None, fromlist=(), level=0, package=None):
    """Takes the arguments of any of the functions that import."""
    return "." * level + (name or ", ".join(fromlist or ()))
