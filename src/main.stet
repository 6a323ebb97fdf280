import cli
import io
import ./yard { Invalid, Yard }

const standard_yard: Str = embed "../yards/standard.txt"

// Simulates a truck painting yard that works as a bucket brigade.
data Options {
  yard: cli.File?,  // a file of stages and painters, in place of the standard yard
}

Options is cli.Cli { yard as "YARD" }

fn read_yard(file: cli.File?) -> Yard {
  if file is some(named) {
    Yard.parse(io.read_text(named.path()))
  } else {
    Yard.parse(standard_yard)
  }
}

fn report_invalid(invalid: Invalid) -> u8 {
  number = invalid.line_number else return io.report(1, "paintline: {invalid.problem.message}")
  io.report(1, "paintline: line {number}: {invalid.problem.message}")
}

fn main() -> u8 {
  options = cli.read<Options>("paintline") catch e { return cli.report(e) }
  loaded = read_yard(options.yard) catch e {
    return match e {
      Invalid(invalid) => report_invalid(invalid)
      io.Error(reason) => io.report(2, "paintline: {reason}")
    }
  }

  Console.print("{loaded.painters.size} painters, {loaded.stages.size} stages")
  0
}
