"""Makes up functions for a World to run."""

FLAGS = ["a", "b"]


class Maker:
    """Writes one function. Every read is `v, saw(N)` on a line of its own, which N identifies.

    In an exact function, some run takes every route, so just the reads that fail may be reported.
    In the others, some routes need a call to raise that never does, or a second unset variable.
    """

    def __init__(self, rng, lines, is_exact):
        self.rng, self.lines, self.is_exact = rng, lines, is_exact
        self.variables = ["x"] if is_exact else ["x", "y", "z"]

    def function(self, name):
        self.add(0, f"def {name}(a, b):")
        for _ in range(3):
            self.block(1, 3, in_loop=False)
        self.add(1, f"return; {' = '.join(self.variables)} = 0")  # This only makes them local.

    def add(self, indent, text):
        self.lines.append("    " * indent + text)

    def condition(self):
        flag = self.rng.choice(FLAGS)
        return self.rng.choice(
            ["choose()", flag, flag, f"not {flag}", f"{flag} is None", f"{flag} == 1", f"{flag} and choose()"]
        )

    def block(self, indent, depth, in_loop):
        for _ in range(self.rng.randint(1, 2)):
            if depth and self.rng.random() < 0.4:
                self.compound(indent, depth - 1, in_loop)
            else:
                self.add(indent, self.simple(in_loop))

    def simple(self, in_loop):
        variable, flag = self.rng.choice(self.variables), self.rng.choice(FLAGS)
        saw = f"saw({len(self.lines) + 1})"
        exits = ["return", "raise Oops", *(["break", "continue"] if in_loop else [])]
        return self.rng.choice([
            *[f"{variable} = 1", f"{variable} = risky()", f"{variable}, {saw}"] * 3,
            f"del {variable}; {saw}",
            f"[({variable}, {saw}) for _ in rows()]",
            f"[{variable} := risky() for _ in rows()]",
            f"{flag} = {self.rng.choice(['True', 'False', 'None', '1', '2', 'any_value()'])}",
            f"if {self.condition()}: {self.rng.choice(exits)}",
            "risky()",
        ])

    def compound(self, indent, depth, in_loop):
        variable = self.rng.choice(self.variables)
        exact = [
            [f"if {self.condition()}:"],
            [f"if {self.condition()}:", "else:"],
            [f"for {variable} in rows():"],
            ["while choose():", "else:"],
            [f"try: {variable} = risky()", "except Oops:"],
            ["try: risky()", f"except Oops as {variable}:", "else:"],
        ]
        loose = [
            ["for _ in (1, 2):"],
            ["try:", "except Oops:"],
            ["try:", f"except Exception as {variable}:", "else:"],
            ["try:", "finally:"],
            ["try:", "except Oops:", "except NameError:", "finally:"],
            ["with suppress(Oops):"],
            ["with nullcontext():"],
        ]
        for header in self.rng.choice(exact if self.is_exact else exact + loose * 2):
            self.add(indent, header)
            if header.endswith(":"):
                self.block(indent + 1, depth, in_loop or header.startswith(("for", "while")))


def make_source(rng, count, is_exact):
    """Returns a file of functions that are named f0, f1 and so on."""
    lines = []
    for number in range(count):
        Maker(rng, lines, is_exact).function(f"f{number}")
    return "\n".join(lines) + "\n"
