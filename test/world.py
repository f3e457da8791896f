"""Has Python run a made-up function every way that it can go."""
import builtins
import contextlib
import inspect
import itertools
import sys

# Between them, these give every set of answers that the flag a can give to the maker's conditions.
FLAG_VALUES = [None, 0, 1, 2, 3, True]


class Oops(Exception):
    pass


class Other(Exception):
    pass


class Box:
    """Whatever is done with it may raise."""

    def __init__(self, world):
        self.world = world

    def risky(self, *_):
        self.world.risky()

    __getitem__ = __getattr__ = __call__ = __add__ = __contains__ = __enter__ = __exit__ = risky

    def __iter__(self):
        self.risky()
        return iter("ab")

    def __await__(self):
        yield  # World.drive may throw an exception in.

    async def __aenter__(self, *_):
        await self

    __aexit__ = __aenter__


class Rows:
    """Has any number of items, for `for` or `async for`."""

    def __init__(self, world):
        self.world = world

    def __iter__(self):
        while self.world.choose():
            yield

    async def __aiter__(self):
        while self.world.choose():
            yield


class Suppress(contextlib.suppress):
    async def __aenter__(self):
        pass

    async def __aexit__(self, *exception):
        return self.__exit__(*exception)


def state_of(frame):
    """Says where a call has got to, and what its flags and variables hold."""
    names = frame.f_locals
    flags = repr(names.get("a")), bool(names.get("b")), names.get("c")
    return id(frame.f_code), frame.f_lasti, flags, "x" in names, "y" in names, "z" in names


class World:
    """Answers a function's calls, and notes the lines whose reads succeeded and failed."""

    def __init__(self):
        self.succeeded, self.failed = set(), set()

    def load(self, code):
        """Defines the functions in code that was compiled as made.py, and returns its globals."""
        box = Box(self)
        names = dict(Oops=Oops, Other=Other, ONE=1, box=box, suppress=Suppress, rows=lambda: Rows(self))
        for method in ["choose", "any_value", "subject", "risky", "risky_group", "saw"]:
            names[method] = getattr(self, method)
        names["__builtins__"] = dict(vars(builtins), __import__=lambda *_: self.risky() or box)
        exec(code, names)
        return names

    def state(self):
        frame, state = sys._getframe(2), []
        while frame.f_code is not World.run_every_way.__code__:
            state.append(state_of(frame))
            frame = frame.f_back
        return *state, state_of(self.frame), self.last_pick, type(sys.exception())

    def choose(self):
        """Replays the choices so far. After those it says no, and later yes if this state is new."""
        if self.used == len(self.choices):
            state = self.state()
            self.choices.append(False if state not in self.states else None)
            self.states.add(state)
        self.used += 1
        return bool(self.choices[self.used - 1])

    def pick(self, options):
        for self.last_pick, option in enumerate(options):
            if self.choose():
                break
        self.last_pick = None
        return option

    def any_value(self):
        return self.pick(FLAG_VALUES)

    def subject(self):
        return self.pick([[0], [0, 0], {"key": 0}, 0.5, 1, None, "text", ()])

    def risky(self):
        if self.choose():
            raise self.pick([Oops, Other])

    def risky_group(self):
        if self.choose():
            raise ExceptionGroup("", self.pick([[Oops()], [Other()], [Oops(), Other()]]))

    def saw(self, line):
        self.succeeded.add(line)

    def raised(self, line, exception):
        if isinstance(exception, NameError):
            self.failed.add(line)

    def trace(self, frame, event, argument):
        if frame.f_code.co_filename != "made.py":
            return None
        frame.f_trace_lines = False
        self.frame = self.frame or frame
        if event == "exception" and argument[1] not in self.exceptions:
            self.exceptions.append(argument[1])
            self.raised(frame.f_lineno, argument[1])
        return self.trace

    def drive(self, result):
        """Runs a generator or a coroutine to its end. Whenever it pauses, it may be interrupted."""
        if inspect.isgenerator(result) or inspect.iscoroutine(result):
            result.send(None)
            while True:
                result.throw(self.pick([Oops, Other])) if self.choose() else result.send(None)

    def run_once(self, function, flags):
        self.used, self.frame, self.last_pick, self.exceptions = 0, None, None, []
        sys.settrace(self.trace)
        with contextlib.suppress(Oops, Other, ExceptionGroup, NameError, AssertionError, StopIteration):
            self.drive(function(*flags))
        sys.settrace(None)

    def run_every_way(self, function):
        self.states = set()
        for flags in itertools.product(FLAG_VALUES, [False, True]):
            self.choices = []
            while True:
                self.run_once(function, flags)
                while self.choices and self.choices[-1] is not False:
                    self.choices.pop()
                if not self.choices:
                    break
                self.choices[-1] = True
