"""Has Python run a made-up function every way that it can go."""
import contextlib
import itertools
import sys

from maker import FLAGS

FLAG_VALUES = [None, 0, 1, 2]


class Oops(Exception):
    pass


def state_of(frame):
    """Says where each call in progress has got to, and what its flags and variables hold."""
    state = []
    while frame.f_code.co_name != "run_every_way":
        names = frame.f_locals
        flags = [repr(names.get(flag)) for flag in FLAGS]
        state.append((frame.f_lineno, frame.f_lasti, *flags, *(name in names for name in "xyz")))
        frame = frame.f_back
    return tuple(state)


class World:
    """Answers a function's calls, and notes the lines whose reads succeeded and failed."""

    def __init__(self):
        self.succeeded, self.failed = set(), set()

    def load(self, code):
        """Defines the functions in code that was compiled as made.py, and returns its globals."""
        names = dict(choose=self.choose, risky=self.risky, rows=self.rows, saw=self.succeeded.add)
        names.update(any_value=self.any_value, Oops=Oops, suppress=contextlib.suppress, nullcontext=contextlib.nullcontext)
        exec(code, names)
        return names

    def choose(self):
        """Replays the choices so far. After those it says no, and later yes if this state is new."""
        if self.used == len(self.choices):
            state = state_of(sys._getframe(1))
            self.choices.append(False if state not in self.states else None)
            self.states.add(state)
        self.used += 1
        return bool(self.choices[self.used - 1])

    def any_value(self):
        for a in FLAG_VALUES:
            if self.choose():
                break
        return a

    def risky(self):
        if self.choose():
            raise Oops

    def rows(self):
        while self.choose():
            yield

    def trace(self, frame, event, argument):
        if frame.f_code.co_filename != "made.py":
            return None
        frame.f_trace_lines = False
        if event == "exception" and issubclass(argument[0], NameError):
            traceback = argument[2]
            while traceback.tb_next:
                traceback = traceback.tb_next
            self.failed.add(traceback.tb_lineno)
        return self.trace

    def run_every_way(self, function):
        self.states = set()
        for a, b in itertools.product(FLAG_VALUES, repeat=2):
            self.choices = []
            while True:
                self.used = 0
                sys.settrace(self.trace)
                with contextlib.suppress(Oops, NameError):
                    function(a, b)
                sys.settrace(None)
                while self.choices and self.choices[-1] is not False:
                    self.choices.pop()
                if not self.choices:
                    break
                self.choices[-1] = True
