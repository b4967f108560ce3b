// budget [FILE] [-k FACTOR]
//
// Reads a sheet from the named file or from standard input, and prints its uncertainty budget.
import cli
import io
import budget/calculation { Budget }
import budget/report
import budget/sheet { Coverage, Mistake }

// Prints the uncertainty budget for a sheet such as this one, from FILE or standard input.
//
//     model R [ohm] = V / I
//     input V = 1000.42 mV +- 12 uV
//     input I = 10.0021 mA +- 20 ppm of reading
data Options {
  file: cli.FileOrDash?,
  coverage: Coverage?,  // the coverage factor, in place of the sheet's (default: 2)
}

Options is cli.Cli { file as "FILE", coverage as "-k --coverage FACTOR" }

fn budget_report(input: [u8], coverage: Coverage?) -> Text {
  claim if succeeds {
    input.utf8() is some(written)
      and sheet.parse(written) returns read_sheet
      and Budget(read_sheet, coverage) returns budget
      and report.render(read_sheet, budget) returns page
      and result == page
  }

  text = input.utf8() else fail Mistake { message: "the sheet isn't UTF-8 text" }
  parsed = sheet.parse(text)
  report.render(parsed, Budget(parsed, coverage))
}

fn describe(mistake: Mistake) -> Text {
  line = mistake.line else return mistake.message
  column = mistake.column else return "line {line}: {mistake.message}"
  "line {line}, column {column}: {mistake.message}"
}

// Prints the message on standard error, with any control characters escaped, and returns the code.
fn report_error(exit_code: u8, message: Str) -> u8 {
  io.print_error("budget: {message}")
  exit_code
}

fn main() -> u8 {
  // A sheet that's refused prints no part of a budget, and doesn't exit with 0.
  claim before io.with_stdout(_) { budget_report returned _ }
  claim not (budget_report failed _) or result == 1
  claim never uses Stdout except [io.with_stdout, cli.read, cli.report]

  options = cli.read<Options>("budget") catch e { return cli.report(e) }
  input = io.reader_or_stdin(options.file?.path()).read_all() catch e {
    return report_error(2, "{e}")
  }

  output = budget_report(input, options.coverage) catch e { return report_error(1, describe(e)) }
  io.with_stdout(printer => printer(output)) catch e {
    return report_error(3, "the output is incomplete: {e.text()}")
  }

  0
}
