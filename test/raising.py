#!/usr/bin/env python3
"""Has Python interrupt an assignment at each kind of instruction, and expects $PROGRAM to report it.

Each statement is tried just before `x = 1`, and x is read after the handler. Where it can be done,
the statement has no other instruction that raises while x is unset, since that would hide a mistake.
"""
import dis
import inspect
import re
import signal
import traceback

from tool import reports_on

# The instruction at which Python raises, and the statement. `bomb` refuses whatever it's asked.
INTERRUPTED = [
    ("BINARY_SUBSCR", "x = bomb[0]"),
    ("STORE_SUBSCR", "bomb[0] = 1"),
    ("DELETE_SUBSCR", "del bomb[0]"),
    ("LOAD_ATTR", "x = bomb.key"),
    ("STORE_ATTR", "bomb.key = 1"),
    ("DELETE_ATTR", "del bomb.key"),
    ("LOAD_METHOD", "bomb.method(x := 1)"),
    ("LOAD_GLOBAL", "x = missing"),
    ("DELETE_GLOBAL", "global missing; del missing"),
    ("CALL", "x = bomb()"),
    ("CALL_FUNCTION_EX", "x = bomb(*rows)"),
    ("BINARY_OP", "x = bomb + 1"),
    ("UNARY_NEGATIVE", "x = -bomb"),
    ("UNARY_NOT", "x = not bomb"),
    ("COMPARE_OP", "x = bomb < 1"),
    ("CONTAINS_OP", "x = 1 in bomb"),
    ("FORMAT_VALUE", "x = f'{bomb}'"),
    ("POP_JUMP_FORWARD_IF_FALSE", "x = 1 if bomb else 2"),
    ("POP_JUMP_FORWARD_IF_TRUE", "x = 1 if not bomb else 2"),
    ("JUMP_IF_TRUE_OR_POP", "x = bomb or 1"),
    ("JUMP_IF_FALSE_OR_POP", "x = bomb and 1"),
    ("BUILD_SET", "x = {bomb}"),
    ("BUILD_MAP", "x = {bomb: 1}"),
    ("LIST_EXTEND", "x = [*bomb]"),
    ("DICT_UPDATE", "x = {**bomb}"),
    ("UNPACK_SEQUENCE", "x, y = bomb"),
    ("UNPACK_SEQUENCE", "x, y = 1, 2, 3"),
    ("UNPACK_EX", "x, *y = bomb"),
    ("IMPORT_NAME", "import missing as x"),
    ("IMPORT_FROM", "from os import missing as x"),
    ("RAISE_VARARGS", "if rows is not None: raise bomb"),
    ("RAISE_VARARGS", "assert rows is None"),
    ("GET_ITER", "for x in bomb: break"),
    ("FOR_ITER", "for x in rows: break"),
    ("BEFORE_WITH", "with bomb as x: pass"),
    ("YIELD_VALUE", "x = yield"),
    ("GET_YIELD_FROM_ITER", "x = yield from bomb"),
    ("SEND", "x = yield from rows"),
    ("GET_AWAITABLE", "x = await bomb"),
    ("BEFORE_ASYNC_WITH", "async with bomb as x: pass"),
    ("GET_AITER", "async for x in bomb: break"),
    ("MATCH_CLASS", "match rows:\n case bomb(): pass"),
    ("CALL", "class x(bomb): pass"),
    ("CHECK_EXC_MATCH", "try: raise bomb\nexcept bomb: pass\nexcept: pass"),
    ("LOAD_ATTR", "try: raise bomb\nexcept bomb.Error: pass\nexcept Other: pass\nexcept: pass"),
]

# These loops only end when a signal's handler raises, as it does for Ctrl-C.
SIGNALED = [
    ("JUMP_BACKWARD", "if rows is not None:\n while True: pass"),
    ("POP_JUMP_BACKWARD_IF_NOT_NONE", "while rows is not None: pass"),
    ("POP_JUMP_BACKWARD_IF_TRUE", "while rows is rows: pass"),
]

# Nothing can interrupt these, so x is assigned on every route.
UNINTERRUPTED = [
    "x = bomb",
    "x = bomb, [bomb, bomb]",
    "x = y = bomb is rows",
    "x, y = 1, 2",
    "x = [1, 2, 3], {}, {'a': bomb, 'b': 2}",
    "x = *(1, 2), bomb",
    "x = 1 if bomb is None else 2",
    "x = 1 if bomb is not None else 2",
    "x = 1 if bomb is rows else 2",
    "x = lambda y=rows: bomb",
    "def g(): nonlocal rows; return x",
    "global found; found = bomb",
    "bomb; del rows",
    "match bomb:\n case {}: pass\n case [*_]: pass",
    "try: raise bomb\nexcept: pass",
]


class Bomb:
    def refuse(self, *_):
        raise TypeError

    __getattr__ = __setattr__ = __bool__ = __hash__ = __format__ = refuse


def function_around(name, statement):
    prefix = "async " if re.search("await|async", statement) else ""
    body = "".join(f"        {line}\n" for line in [*statement.split("\n"), "x = 1"])
    return f"{prefix}def {name}(bomb, rows):\n    try:\n{body}    except BaseException as e: caught = e\n    return x\n"


def interrupted_at(function):
    """Runs the function. If that leaves x unset, returns the instruction that was interrupted."""
    try:
        result = function(Bomb(), (1 / 0 for _ in "once"))
        if inspect.isgenerator(result) or inspect.iscoroutine(result):
            result.send(None)
            result.throw(TypeError)
    except NameError as error:
        *_, frame = (frame for frame, _ in traceback.walk_tb(error.__traceback__))
        at = frame.f_locals["caught"].__traceback__.tb_lasti
        return [each.opname for each in dis.get_instructions(function) if each.offset <= at][-1]
    return None


def main():
    cases = INTERRUPTED + SIGNALED + [(None, statement) for statement in UNINTERRUPTED]
    source = "".join(function_around(f"f{number}", statement) for number, (_, statement) in enumerate(cases))
    reported = {report.function for report in reports_on(source, "interrupted.py")}

    names, wrong = {}, []
    exec(source, names)
    signal.signal(signal.SIGVTALRM, signal.default_int_handler)
    for number, (opname, statement) in enumerate(cases):
        if (opname, statement) in SIGNALED:
            signal.setitimer(signal.ITIMER_VIRTUAL, 0.05)
        raised_at = interrupted_at(names[f"f{number}"])
        assert raised_at == opname, f"Python raised at {raised_at} in {statement!r}"
        if (f"f{number}" in reported) != (opname is not None):
            wrong.append(f"{'missed' if opname else 'wrongly reported'}: {statement!r}")
    assert not wrong, "\n".join(wrong)


main()
