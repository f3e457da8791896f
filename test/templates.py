"""Puts lines of Python into a template for a larger program."""


def fill(template, hole, lines):
    """Puts the lines in each hole, indented as it is. A hole has a line to itself."""
    return "\n".join(
        "\n".join(line.replace(hole, each) for each in lines.split("\n")) if hole in line else line
        for line in template.split("\n")
    )
