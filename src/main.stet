// discount-table FILE FUNCTION NAME=VALUES...
//
// Exits with 1 if the function is refused or a check fails, with 2 for a mistake on the command
// line or a file that can't be read, and with 3 if the output was lost.
import cli
import io
import system
import ./examples
import ./inputs { BadDeclaration }
import ./paths
import ./python { Trouble }
import ./recipes { Unit }
import ./report
import ./sheets { Sheet }
import ./syntax { Refusal }
import ./tables { Table }
import ./trials

// Turns a Python pricing function into a decision table, with a checked example for each row.
// Declare each parameter's values, as in tier=retail,trade,pro or quantity=1..500.
data Options {
  file: cli.File,
  function: Text,
  ranges: List<Text>,
  dollars: Bool,  // the function returns dollars, and not cents
}

Options is cli.Cli { file as "FILE", function as "FUNCTION", ranges as "RANGE" }

fn tabulate(source: [u8], function: Str, ranges: [Text], unit: Unit) -> Text {
  parsed = inputs.parse_all(ranges)
  program = python.read(source, function)
  declared = paths.bind(program.pricing, parsed)
  found = paths.explore(program, declared)
  table = Table.of(found, declared.map(input => input.range), unit)
  answers = trials.ask(source, function, declared, table, unit)
  checked = examples.check(table, declared, answers)
  report.render(Sheet.of(checked, declared, unit), function)
}

fn stop(code: u8, message: Str) -> u8 {
  io.report(code, "discount-table: {system.unquoted_line(message)}")
}

fn main() -> u8 {
  // Nothing is printed as a table until it has passed its checks.
  claim before io.write_stdout(_) { examples.check returned _ }

  options = cli.read<Options>("discount-table") catch e { return cli.report(e) }
  source = io.read(options.file.path()) catch e { return stop(2, "{e.unquoted()}") }

  file = options.file.text()
  unit: Unit = if options.dollars { :dollars } else { :cents }
  text = tabulate(source, options.function, options.ranges, unit) catch e {
    return match e {
      Refusal(refusal) => stop(1, "{file}, line {refusal.line}: {refusal.reason}")
      Trouble(:no_answer) => stop(1, "Python didn't finish running {file}")
      Trouble(:no_such_function) => stop(2, "{file} has no function named {options.function}")
      BadDeclaration(mistake) => stop(2, mistake.message)
    }
  }

  io.write_stdout(text) catch e { return stop(3, "the output was lost: {e}") }
  0
}
