// discount-table FILE FUNCTION NAME=VALUES...
//
// Exits with 1 if the function is refused or a check fails, with 2 for a mistake on the command
// line or a file that can't be read, and with 3 if the output was lost.
import cli
import io
import system
import ./examples
import ./inputs { BadDeclaration }
import ./paths
import ./python { Trouble }
import ./recipes { Unit }
import ./report
import ./sheets { Sheet }
import ./syntax { Refusal }
import ./tables { Table }
import ./trials { Answers }

// Turns a Python pricing function into a decision table, with a checked example for each row.
// Declare each parameter's values, as in tier=retail,trade,pro or quantity=1..500.
data Options {
  file: cli.File,
  function: Text,
  ranges: List<Text>,
  dollars: Bool,  // the function returns dollars, and not cents
  short: Bool,    // round the numbers in a price to four decimal places, unless its row needs more
}

Options is cli.Cli { file as "FILE", function as "FUNCTION", ranges as "RANGE" }

// What's written is the sheet that was read back, of the table that was checked.
claim before io.write_stdout(written) {
  any report.render(sheet, _) returned text { written == text.bytes and is_checked(sheet) }
}

// Besides that, there's only --help.
claim never uses Stdout except [io.write_stdout, cli.read, cli.report]

spec fn is_checked(sheet: Sheet) -> Bool {
  sheet.checked.table.ranges == sheet.key.inputs.map(input => input.range)
    and any examples.check(_, _, answers) returned checked {
      identical(sheet.checked, checked) and were_asked_for(answers, sheet)
    }
}

spec fn were_asked_for(answers: Answers, sheet: Sheet) -> Bool {
  any trials.ask(_, _, asked, _, unit) returned given {
    identical(given, answers) and asked == sheet.key.inputs and unit == sheet.key.unit
  }
}

fn tabulate(source: [u8], function: Str, ranges: [Text], unit: Unit, is_short: Bool) -> Text {
  parsed = inputs.parse_all(ranges)
  program = python.read(source, function)
  declared = inputs.bind(program.pricing, parsed)
  found = paths.explore(program, declared)
  table = Table.of(found, declared.map(input => input.range), unit)
  answers = trials.ask(source, function, declared, table, unit)
  checked = examples.check(table, declared, answers)
  report.render(Sheet.of(checked, declared, unit, is_short), function)
}

fn stop(code: u8, message: Str) -> u8 {
  io.report(code, "discount-table: {system.unquoted_line(message)}")
}

fn main() -> u8 {
  claim io.write_stdout.calls.size <= 1

  // So a refusal, which exits with 1, prints no table.
  claim if io.write_stdout called { result == 0 or result == 3 }

  options = cli.read<Options>("discount-table") catch e { return cli.report(e) }
  source = io.read(options.file.path()) catch e { return stop(2, "{e.unquoted()}") }

  file = options.file.text()
  unit: Unit = if options.dollars { :dollars } else { :cents }
  text = tabulate(source, options.function, options.ranges, unit, options.short) catch e {
    return match e {
      Refusal(refusal) => stop(1, "{file}, line {refusal.line}: {refusal.reason}")
      Trouble(:no_answer) => stop(1, "Python didn't finish running {file}")
      Trouble(:no_such_function) => stop(2, "{file} has no function named {options.function}")
      BadDeclaration(mistake) => stop(2, mistake.message)
    }
  }

  io.write_stdout(text) catch e { return stop(3, "the output was lost: {e}") }
  0
}
