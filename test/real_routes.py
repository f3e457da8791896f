#!/usr/bin/env python3
"""Makes up functions, and has Python follow each route that $PROGRAM shows for them.

Some run has to do all that the lines say, in their order, and then fail at the read. And no run
that does what they say may find a value there, or a line that matters was left out. To search for
longer, pass a seed and a number of functions.
"""
import ast
import random
import sys
import warnings

from maker import make_source
from tool import reports_on
from world import Suppress, World

LOOP = ["the loop runs", "the loop runs zero times", "the loop ends"]
PATTERN = ["the pattern matches", "the pattern doesn't match"]
CLAUSE = ["the exception matches", "the exception doesn't match"]


def call(method, line, *arguments):
    """Returns a call of one of the Follower's methods, with the line as its first argument."""
    arguments = [each if isinstance(each, ast.AST) else ast.Constant(each) for each in (line, *arguments)]
    function = ast.Attribute(ast.Name("follower", ast.Load()), method, ast.Load())
    return ast.Call(function, arguments, [], lineno=line, end_lineno=line, col_offset=0, end_col_offset=0)


def watched(test):
    """Has each operand of a condition say what it came to."""
    match test:
        case ast.BoolOp(operator, values):
            return ast.BoolOp(operator, [watched(value) for value in values])
        case ast.UnaryOp(ast.Not(), operand):
            return ast.UnaryOp(ast.Not(), watched(operand))
        case ast.Compare(left, [ast.Is() | ast.IsNot() as operator], [ast.Constant(None)]):
            return ast.Compare(call("tested_for_none", test.lineno, ast.unparse(left), left), [operator], test.comparators)
    return call("tested", test.lineno, ast.unparse(test), test)


class Watcher(ast.NodeTransformer):
    """Rewrites the source to tell the Follower of each turn. It knows nothing of bytecode."""

    def visit(self, node):
        self.generic_visit(node)
        match node:
            case ast.If() | ast.IfExp() | ast.While() | ast.Assert():
                node.test = watched(node.test)
            case ast.For() | ast.AsyncFor() | ast.comprehension():
                is_async = isinstance(node, ast.AsyncFor) or getattr(node, "is_async", False)
                node.iter = call("async_loop" if is_async else "loop", node.iter.lineno, node.iter)
            case ast.Delete():
                return [node, ast.Expr(call("deleted", node.lineno))]
            case ast.ExceptHandler():
                node.type = node.type and call("clause", node.lineno, node.type)
                if node.name:
                    ending = call("clause_ended", node.lineno, node.end_lineno)
                    node.body = [ast.Try(node.body, [], [], [ast.Expr(ending)])]
            case ast.Try() | ast.TryStar() | ast.With() | ast.AsyncWith():
                node.body.append(ast.Expr(call("finished", node.body[0].lineno)))
            case ast.Match():
                node.cases = [each for case in node.cases for each in self.watched_cases(case)]
        return node

    def watched_cases(self, case):
        """Follows the case with one that's never taken, and that's only tried if this one wasn't."""
        line = case.pattern.lineno
        guard = ast.BoolOp(ast.Or(), [watched(case.guard), call("guard_failed", line)]) if case.guard else ast.Constant(True)
        case.guard = ast.BoolOp(ast.And(), [call("matched", line), guard])
        return [case, ast.match_case(ast.MatchAs(), call("passed_over", line), [ast.Pass()])]


class Follower(World):
    """Notes how far each run gets along one report's route."""

    def check(self, function, report):
        """Returns a complaint about the report's route, or None."""
        self.report, self.has_failed_there, self.has_found_value = report, False, False
        self.run_every_way(function)
        if not self.has_failed_there:
            return "no run takes this route and fails"
        return "a run takes this route and finds a value" if self.has_found_value else None

    def run_once(self, function, flags):
        # A run strays if it goes another way at a place that the route names, as it may in an
        # earlier round of a loop. It's lost after an exception or a deletion that isn't shown.
        self.progress, self.has_strayed, self.is_lost, self.is_guarded = 0, False, False, False
        super().run_once(function, flags)

    def state(self):
        return super().state(), self.progress, self.has_strayed

    def choose(self):
        return not self.is_lost and super().choose()

    def advance(self, lines, texts):
        """Moves on, if the route's next line is one of these."""
        upcoming = self.report.route[self.progress : self.progress + 1]
        is_next = any(line in lines and text in texts for line, text in upcoming)
        self.progress += is_next
        return is_next

    def turn(self, line, texts, taken):
        if not self.advance([line], [texts[taken]]):
            self.has_strayed |= any((line, text) in self.report.route for text in texts)

    def mishap(self, lines, text):
        self.is_lost |= not self.advance(lines, [text])

    def has_arrived(self, line):
        return line == self.report.line and self.progress == len(self.report.route) and not self.is_lost

    def saw(self, line):
        self.has_found_value |= self.has_arrived(line) and not self.has_strayed

    def raised(self, line, exception):
        if isinstance(exception, NameError):
            self.has_failed_there |= self.has_arrived(line)
            self.mishap([line], "'x' is unset, which raises an exception")
        elif not isinstance(exception, (StopIteration, StopAsyncIteration)):
            is_deliberate = any(word in self.lines[line - 1] for word in ["raise ", "assert "])
            self.mishap([line], "an exception is raised" if is_deliberate else "an exception interrupts this line")

    def finished(self, line):
        self.has_strayed |= (line, "an exception interrupts this line") in self.report.route

    def tested(self, line, source, value):
        self.turn(line, [f"`{source}` is false", f"`{source}` is true"], bool(value))
        return value

    def tested_for_none(self, line, source, value):
        self.turn(line, [f"`{source}` isn't None", f"`{source}` is None"], value is None)
        return value

    def loop(self, line, rows):
        ending = 1
        for row in rows:
            self.turn(line, LOOP, 0)
            ending = 2
            yield row
        self.turn(line, LOOP, ending)

    async def async_loop(self, line, rows):
        for row in self.loop(line, rows):
            yield row

    def deleted(self, line):
        # `del x; saw(N)` has succeeded, so its own deletion doesn't lose the run that got there.
        self.saw(line)
        self.mishap([line], "'x' is deleted")

    def clause(self, line, kind):
        self.turn(line, CLAUSE, not isinstance(sys.exception(), kind))
        return kind

    def clause_ended(self, first_line, last_line):
        self.mishap(range(first_line, last_line + 1), "'x' is deleted as the except block ends")

    def matched(self, line):
        self.turn(line, PATTERN, 0)
        return True

    def guard_failed(self, _line):
        self.is_guarded = True

    def passed_over(self, line):
        if not self.is_guarded:
            self.turn(line, PATTERN, 1)
        self.is_guarded = False

    def suppress(self, kind):
        follower, line = self, sys._getframe(1).f_lineno

        class Watched(Suppress):
            def __exit__(self, *exception):
                is_swallowed = super().__exit__(*exception)
                if is_swallowed:
                    follower.mishap([line], "the with statement swallows it")
                return is_swallowed

        return Watched(kind)


def main(seed=1, count=200):
    warnings.simplefilter("ignore")
    source, follower = make_source(random.Random(seed), count, is_exact=True), Follower()
    names = follower.load(compile(ast.fix_missing_locations(Watcher().visit(ast.parse(source))), "made.py", "exec"))
    names.update(follower=follower, suppress=follower.suppress)
    follower.lines = source.split("\n")

    reports, wrong = reports_on(source, "made.py"), []
    for report in reports:
        if complaint := follower.check(names[report.function], report):
            wrong.append(f"made.py:{report.line}: {complaint}: {report.route}")
    assert not wrong, "\n".join(wrong)

    shown = "\n".join(text for report in reports for _, text in report.route)
    for kind in [*LOOP, *PATTERN, *CLAUSE, "is None", "isn't None", "is True`", " in (", "swallows", "deleted as"]:
        assert kind in shown, f"no route says {kind!r}"
    print(f"{len(reports)} routes were followed")


main(*map(int, sys.argv[1:]))
