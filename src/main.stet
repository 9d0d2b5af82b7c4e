// The command that drives the library in passes/.

import cli
import io
import system
import ./input
import ./passes/payroll { Settlement, resettle_all }
import ./report

// Resettles commuter passes after transfers. FILE is JSON, and - is standard input.
type Command =
  | plan(file: cli.FileOrDash, Options)     // print what each employee keeps, hands in and buys
  | payroll(file: cli.FileOrDash, Options)  // print one adjustment per employee, as CSV

data Options {
  exchange: Bool,  // exchange passes, and give up ones that still serve, where that's cheaper
}

Command is cli.Cli

fn settle(file: cli.FileOrDash, options: Options) -> List<Settlement> {
  given = input.parse(io.reader_or_stdin(file.path()).read_all())
  resettle_all(given.period, given.transfers, options.exchange)
}

fn run(command: Command) -> Text {
  match command {
    :plan(file, options) => report.instructions(settle(file, options))
    :payroll(file, options) => report.payroll_csv(settle(file, options))
  }
}

fn main() -> u8 {
  command = cli.read<Command>("passes") catch e { return cli.report(e) }
  output = run(command) catch e {
    exit_code: u8 = if e is io.Error(_) { 2 } else { 1 }
    return io.report(exit_code, "passes: {system.unquoted_line("{e}")}")
  }

  io.write_stdout(output) catch e { return io.report(3, "passes: the output is incomplete: {e}") }
  0
}
