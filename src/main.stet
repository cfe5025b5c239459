// The `carpet` command. Only this module reads or writes anything.
import cli
import io
import system
import ./chart_file { ChartFile }
import ./design { Design }
import ./report
import ./weaving { Palette }

// Rebuilds a carpet's knot chart at a new size.
type Command =
  | inspect(chart: cli.FileOrDash)         // describe a chart's borders, repeats and mirror lines
  | unfold(chart: cli.FileOrDash, Unfold)  // write the full chart at its own size

data Unfold {
  out: cli.File?,  // write to this file
}

Command is cli.Cli
Unfold is cli.Cli { out as "-o --out" }

type Refusal = overwrites_chart

fn main() -> u8 {
  command = cli.read<Command>("carpet") catch e { return cli.report(e) }
  run(command) catch e {
    return match e {
      chart_file.Mistake(mistake) => complain(2, mistake.message())
      Refusal.overwrites_chart => complain(2, "--out would overwrite the chart itself")
      io.Error(error) => complain(2, "{error}")
    }
  }

  0
}

fn run(command: Command) {
  match command {
    :inspect(chart) => print_lines(report.describe(Design(load(chart).chart)))
    :unfold(source, options) => {
      chart = load(source).chart
      io.save_or_print(output_path(source, options.out), add => {
        weaving.write(chart.size, Palette.of_chart(chart), y => chart.rows[y], add)
      })
    }
  }
}

fn output_path(source: cli.FileOrDash, out: cli.File?) -> Path? {
  path = (try out).path()
  if source.path() is some(chart) and io.is_same_file(chart, path) { fail Refusal.overwrites_chart }
  path
}

fn load(chart: cli.FileOrDash) -> ChartFile {
  // A byte that isn't UTF-8 does no harm in a comment, and in a row it's refused with its line.
  chart_file.parse(io.reader_or_stdin(chart.path()).read_all().utf8_lossy())
}

fn print_lines(lines: [Text]) {
  for line in lines { Console.print(line) }
}

fn complain(exit_code: u8, message: Str) -> u8 {
  io.report(exit_code, "carpet: {system.unquoted_line(message)}")
}
