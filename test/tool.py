"""What the scripts share: running $PROGRAM on some source, and reading what it prints."""
import collections
import os
import re
import subprocess

# `route` has a (line, text) pair for each line that's shown, apart from the read itself.
Report = collections.namedtuple("Report", "line variable is_certain function route")


def run_on(path, *options, timeout=None):
    """Returns what's printed, having checked the exit code and standard error."""
    result = subprocess.run([os.environ["PROGRAM"], *options, path], capture_output=True, text=True, timeout=timeout)
    assert (result.returncode, result.stderr) == (1 if result.stdout else 0, ""), result.stderr
    return result.stdout


def output_on(source, file_name, *options, timeout=None):
    with open(file_name, "w") as file:
        file.write(source)
    return run_on(file_name, *options, timeout=timeout)


def reports_on(source, file_name, *options):
    return [parse(text) for text in output_on(source, file_name, *options).split("\n\n") if text]


def output_on_each(sources, folder):
    """Checks each source as a file of its own, named by its place in the list."""
    os.mkdir(folder)
    for number, source in enumerate(sources):
        with open(f"{folder}/{number}.py", "w") as file:
            file.write(source)
    output = run_on(folder)
    assert output, f"nothing in {folder} was reported"
    return output


def reports_on_each(sources, folder):
    reports = [[] for _ in sources]
    for text in output_on_each(sources, folder).split("\n\n")[:-1]:
        reports[int(re.match(rf"{folder}/(\d+)", text)[1])].append(parse(text))
    return reports


def expect_reports_just_if(fails, sources, folder):
    """Expects a report for just the sources that fail."""
    output, wrong = output_on_each(sources, folder), []
    for number, source in enumerate(sources):
        has_failed = fails(source)
        if has_failed != (f"{folder}/{number}.py:" in output):
            wrong.append(f"{'missed' if has_failed else 'wrongly reported'}: {source!r}")
    assert not wrong, f"{len(wrong)} of {len(sources)} were wrong:\n" + "\n".join(wrong)


def parse(text):
    heading, *rows = text.split("\n")
    line, variable, verdict, function = re.fullmatch(
        r".*:(\d+):\d+: '(\w+)' (may be|is certainly) unset in (.*)", heading
    ).groups()
    remarks = [re.fullmatch(r" +(\d+) \| .*  <- (.*)", row).groups() for row in rows]
    *route, read = [(int(number), words) for number, words in remarks]
    assert read[0] == int(line) and re.fullmatch(f"'{variable}' is (read|deleted), but has no value", read[1]), text
    return Report(int(line), variable, verdict == "is certainly", function, route)
