// unset-paths PATH...
//
// Finds the variables in Python functions that may be used before they have a value.
import cli
import io
import system
import ./bytecode { Python }
import ./report

// Finds variables in Python functions that may be used before they have a value.
data Options {
  paths: Paths,
  distrust_with: Bool,  // assume that any with statement may swallow an exception
}

type Paths = List<cli.File> where it.size > 0

Options is cli.Cli { paths as "PATH" }

// What a run has come to. The later cases outrank the earlier ones.
table Outcome | exit_code: u8 {
  clean       | 0
  warned      | 1
  incomplete  | 2
}

fn complain(message: Str) -> Outcome {
  io.print_error("unset-paths: {message}")
  :incomplete
}

fn check_file(path: Path, name: Str, options: Options) -> Outcome {
  source = io.read(path) catch e { return complain(e.unquoted()) }
  module = Python.disassemble(source) catch rejection {
    return complain(match rejection {
      :invalid(some(line), reason) => "{name}:{line}: {reason}"
      :invalid(none, reason) => "{name}: {reason}"
      :wrong_python(version) => "{name}: this was built with Python {version}, but needs 3.11"
    })
  }

  warnings = report.check(module, options.distrust_with)
  for warning in warnings { Console.print(warning.text(name, module.lines)) }

  if warnings.is_empty() { :clean } else { :warned }
}

fn main() -> u8 {
  options = cli.read<Options>("unset-paths") catch e { return cli.report(e) }
  var exit_code: u8 = 0
  for file in options.paths {
    exit_code = max(exit_code, check_file(file.path(), file.text(), options).exit_code)
  }

  exit_code
}
