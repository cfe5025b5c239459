// The `carpet` command. Only this module reads or writes anything.
import cli
import io
import system
import ./chart_file { ChartFile }
import ./report

// Rebuilds a carpet's knot chart at a new size.
type Command =
  | inspect(chart: cli.FileOrDash)  // describe a chart's borders, repeats and mirror lines

Command is cli.Cli

fn main() -> u8 {
  command = cli.read<Command>("carpet") catch e { return cli.report(e) }
  run(command) catch e {
    return match e {
      chart_file.Mistake(mistake) => complain(2, mistake.message())
      io.Error(error) => complain(2, "{error}")
    }
  }

  0
}

fn run(command: Command) {
  match command {
    :inspect(chart) => print_lines(report.describe(load(chart).chart))
  }
}

fn load(chart: cli.FileOrDash) -> ChartFile {
  // A byte that isn't UTF-8 does no harm in a comment, and in a row it's refused with its line.
  chart_file.parse(io.reader_or_stdin(chart.path()).read_all().utf8_lossy())
}

fn print_lines(lines: [Text]) {
  for line in lines { Console.print(line) }
}

fn complain(exit_code: u8, message: Str) -> u8 {
  io.report(exit_code, "carpet: {system.unquoted_line(message)}")
}
