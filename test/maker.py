"""Makes up functions for a World to run."""

# The flags are a and b. Only b's truth is tested, which keeps down the number of runs.
CONDITIONS = [
    *["choose()", "a", "b", "not a", "not b", "a and b", "b and choose()", "not (a or choose())"] * 2,
    *["a is None", "a is not None", "not a is None", "a is True", "a is not True", "not a is True"],
    *["a == 1", "a != 2", "a in (1, 2)", "a not in (1, 2)", "not a in (None, 1)", "not a not in (None, 1)"],
]

# Each assigns the variable #, unless it's interrupted.
RISKY_ASSIGNMENTS = [
    *["# = risky()", "# = box[0]", "# = box.key", "# = box(*())", "# = box + 1", "# = 0 in box"],
    *["#, _ = box", "_, *# = box", "import module as #", "from module import key as #", "def #(_=box.key): pass"],
]
RISKY_BY_KIND = {"plain": [], "generator": ["# = yield"] * 3, "coroutine": ["# = await box"] * 3}

# World.subject has a value for each of these. A # is a variable.
PATTERNS = ["[#]", "[0, #]", "{'key': #}", "float(#)", "(1 | 2) as #", "None", "'text'"]


class Maker:
    """Writes one function. Every read is `v, saw(N)` on a line of its own, which N identifies.

    In an exact function, some run takes every route, so just the reads that fail may be reported.
    In the others, some routes need a call to raise that never does, or a second unset variable.
    """

    def __init__(self, rng, lines, is_exact):
        self.rng, self.lines, self.is_exact = rng, lines, is_exact
        self.variables = ["x"] if is_exact else ["x", "y", "z"]
        self.kind = rng.choice(list(RISKY_BY_KIND))

    def function(self, name):
        self.add(0, f"{'async ' if self.kind == 'coroutine' else ''}def {name}(a, b):")
        for _ in range(3):
            self.block(1, 3, exits=["return", "raise Oops"])
        self.add(1, f"return; {' = '.join(self.variables)} = 0")  # This only makes them local.

    def add(self, indent, text):
        self.lines.append("    " * indent + text)

    def condition(self):
        return self.rng.choice(CONDITIONS)

    def risky_assignment(self, variable):
        return self.rng.choice(RISKY_ASSIGNMENTS + RISKY_BY_KIND[self.kind]).replace("#", variable)

    def maybe_async(self):
        return self.rng.choice(["", "async "]) if self.kind == "coroutine" else ""

    def block(self, indent, depth, exits):
        for _ in range(self.rng.randint(1, 2)):
            if not depth or self.rng.random() >= 0.4:
                self.add(indent, self.simple(exits))
            elif self.rng.random() < 0.1:
                self.match(indent, depth - 1, exits)
            else:
                self.compound(indent, depth - 1, exits)

    def simple(self, exits):
        variable, flag = self.rng.choice(self.variables), self.rng.choice("ab")
        saw = f"saw({len(self.lines) + 1})"
        return self.rng.choice([
            *[f"{variable} = 1", self.risky_assignment(variable), f"{variable}, {saw}", f"{variable}, {saw}"] * 2,
            f"del {variable}; {saw}",
            f"[({variable}, {saw}) {self.maybe_async()}for _ in rows()]",
            f"sorted(rows(), key=lambda _: ({variable}, {saw}))",
            f"class _: {variable}, {saw}",
            f"[{variable} := risky() for _ in rows()]",
            f"{flag} = {self.rng.choice(['True', 'False', 'None', '1', '2', 'any_value()'])}",
            f"if {self.condition()}: {self.rng.choice(exits)}",
            f"assert {self.condition()}",
            f"({variable} := 1) if {self.condition()} else 0",
            "risky()",
        ])

    def match(self, indent, depth, exits):
        self.add(indent, "match subject():")
        for position, pattern in enumerate(self.rng.sample(PATTERNS, 2) + self.rng.choice([[], ["_"], ["#"]])):
            # No subject matches two of the patterns, so no run could go from the first's guard to the second.
            guard = "" if self.is_exact and position == 0 else self.rng.choice(["", f" if {self.condition()}"])
            self.add(indent + 1, f"case {pattern.replace('#', self.rng.choice(self.variables))}{guard}:")
            self.block(indent + 2, depth, exits)

    def compound(self, indent, depth, exits):
        variable, prefix = self.rng.choice(self.variables), self.maybe_async()
        attempt = ["try:", f" {self.risky_assignment(variable)}"]
        exact = [
            [f"if {self.condition()}:"],
            [f"if {self.condition()}:", "else:"],
            [f"if {self.condition()}:", f"elif {self.condition()}:"],
            [f"{prefix}for {variable} in rows():"],
            [f"{prefix}for _ in rows():", "else:"],
            ["while choose():", "else:"],
            [f"while ({self.condition()}) and choose():"],
            [*attempt, "except Oops:"],
            [*attempt, "except Oops:", "except:"],
            [*attempt, "except* Oops:"],
            [*attempt, "finally:"],
            ["try:", " risky()", f"except Oops as {variable}:", "else:"],
            ["try:", f" {prefix}with box as {variable}: pass", "except Oops:"],
            [f"{prefix}with suppress(Oops):", attempt[1]],
        ]
        loose = [
            ["for _ in (1, 2):"],
            [f"for _ in range({self.rng.choice(['0', '1', 'ONE, 1', '1, ONE'])}):"],
            ["try:", "except Oops:"],
            ["try:", f"except Exception as {variable}:", "else:"],
            ["try:", "finally:"],
            ["try:", "except Oops:", "except NameError:", "finally:"],
            ["try:", f"except* Oops as {variable}:", "else:"],
            ["try:", " risky_group()", "except* Oops:", "except* Other:", "finally:"],
            [f"{prefix}with suppress(Oops):"],
            [f"{prefix}with box:"],
        ]
        lines = self.rng.choice(exact if self.is_exact else exact + loose * 2)
        for line, following in zip(lines, [*lines[1:], ""]):
            if line.startswith(" "):  # It's the whole body of the line before.
                self.add(indent + 1, line.strip())
                continue
            self.add(indent, line)
            if not following.startswith(" "):
                self.block(indent + 1, depth, exits_within(line, exits))


def exits_within(header, exits):
    if header.startswith("except*"):
        return ["raise Oops"]  # Python allows no other way out.
    is_loop = header.startswith(("for", "async for", "while"))
    return sorted({*exits, "break", "continue"}) if is_loop else exits


def make_source(rng, count, is_exact):
    """Returns a file of functions that are named f0, f1 and so on."""
    lines = []
    for number in range(count):
        Maker(rng, lines, is_exact).function(f"f{number}")
    return "\n".join(lines) + "\n"
