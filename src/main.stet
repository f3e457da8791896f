// unset-paths PATH...
//
// Finds the variables in Python scripts and functions that may be used before they have a value.
import cli
import io
import printf
import ./bytecode { Python }
import ./links { is_hidden }
import ./report

const closed_pipe_code: u8 = 141  // As a shell shows for any program that a closed pipe ends.

// Finds variables in Python scripts and functions that may be used before they have a value.
data Options {
  paths: Paths,          // a Python file, or a folder of them
  distrust_with: Bool,   // assume that any with statement may swallow an exception
  functions_only: Bool,  // don't check the variables of a file's top level
}

type Paths = List<cli.File> where it.size > 0

Options is cli.Cli { paths as "PATH" }

// What a run has come to. The later cases outrank the earlier ones.
table Outcome | exit_code: u8 {
  clean       | 0
  warned      | 1
  incomplete  | 2
}

fn Outcome.worse(self, other: Outcome) -> Outcome {
  if other.exit_code > @exit_code { other } else { self }
}

fn complain(message: Str) -> Outcome {
  io.print_error("unset-paths: {message}")
  :incomplete
}

// Fails only if a report can't be written, which ends the run.
fn check_file(path: Path, name: Str, options: Options) -> Outcome {
  source = io.read(path) catch e { return complain(e.unquoted()) }
  module = Python.disassemble(source) catch rejection {
    return complain(match rejection {
      :invalid(some(line), reason) => "{name}:{line}: {reason}"
      :invalid(none, reason) => "{name}: {reason}"
      :wrong_python(version) => "{name}: this was built with Python {version}, but needs 3.11"
    })
  }

  warnings = report.check(module, options.distrust_with, options.functions_only)
  if warnings.is_empty() { return :clean }

  io.write_stdout(warnings.map(warning => warning.text(name, module.lines) + "\n").join(""))
  :warned
}

// Names each link to a folder, so that nobody takes the files behind it to have been checked.
fn mention_links(entries: [io.WalkEntry], folder_name: Str) {
  for link in links.to_folders(entries) {
    if is_hidden(link) or link.ends_with(".py") { continue }
    name = printf.replace_control_chars("{folder_name}/{link}")
    io.print_error(
      "unset-paths: {name}: this may be a link to a folder, which is only checked if it's named"
    )
  }
}

// Checks each .py file below the folder, apart from those in hidden folders such as .venv.
fn check_folder(folder: Path, name: Str, options: Options) -> Outcome {
  claim if io.walk failed _ or io.read failed _ or Python.disassemble failed _ or complain called {
    fails or result == :incomplete
  }

  claim every report.check() returned warnings { warnings.is_empty() or fails or result != :clean }

  var outcome = Outcome.clean
  entries = io.walk(
    folder,
    enter: below => not is_hidden(below),
    on_failure: (_, e) => outcome = complain(e.unquoted()),
  ) catch e {
    return complain(e.unquoted())
  }

  mention_links(entries, name.trim_suffix("/"))
  files = entries.filter(entry => entry.name.ends_with(".py") and entry.stat.kind != :folder)
  if files.is_empty() { return complain("{name}: it has no .py files") }
  for file in files {
    outcome = outcome.worse(check_file(file.path, "{name.trim_suffix("/")}/{file.name}", options))
  }

  outcome
}

fn check_path(named: cli.File, options: Options) -> Outcome {
  stat = io.stat(named.path()) catch e { return complain(e.unquoted()) }
  if stat?.kind == :folder {
    check_folder(named.path(), named.text(), options)
  } else {
    check_file(named.path(), named.text(), options)
  }
}

// Whether the exit code says that the job wasn't finished.
spec fn is_unfinished(exit_code: u8) -> Bool { exit_code is 2 | 141 }

fn main() -> u8 {
  // A file that couldn't be checked never passes, and nor does one with a doubtful read.
  claim if io.stat failed _ or io.walk failed _ or io.read failed _ { is_unfinished(result) }
  claim if Python.disassemble failed _ or complain called { is_unfinished(result) }
  claim every report.check() returned warnings { warnings.is_empty() or result != 0 }

  // Reports are only written by a call that says if it failed, and a lost one never gives 0 or 1.
  claim never uses Console except [cli.read, cli.report, io.write_stdout]
  claim never uses Stdout except [cli.read, cli.report, io.write_stdout]
  claim if io.write_stdout failed _ { is_unfinished(result) }
  claim if result == 141 {
    any io.write_stdout() failed e { e.reason is :closed }
  }

  options = cli.read<Options>("unset-paths") catch e { return cli.report(e) }
  var outcome = Outcome.clean
  for named in options.paths {
    found = check_path(named, options) catch e {
      if e.reason is :closed { return closed_pipe_code }
      return complain("couldn't write the reports: {e.unquoted()}").exit_code
    }

    outcome = outcome.worse(found)
  }

  outcome.exit_code
}
