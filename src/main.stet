// The `carpet` command. Only this module reads or writes anything.
import cli
import io
import system
import ./chart_file { ChartFile }
import ./design { Design }
import ./doubt
import ./offer
import ./order { Order, OrderProblem, measured }
import ./plain_edge { Wool }
import ./repeat { Cuts }
import ./report
import ./resize { Resized }
import ./sizes { ChoiceCount, nearest }
import ./weaving { Palette }

const usual_choices = 5

// Rebuilds a carpet's knot chart at a new size.
type Command =
  | inspect(chart: cli.FileOrDash)  // describe a chart's borders, repeats and mirror lines
  | sizes(chart: cli.FileOrDash, size: Order, Sizes)  // list the nearest sizes that fit
  | resize(chart: cli.FileOrDash, size: Order, Resize)  // write the full chart at a new size
  | unfold(chart: cli.FileOrDash, Unfold)  // write the full chart at its own size

data Sizes {
  count: ChoiceCount = usual_choices,  // how many sizes to list
  cut: Bool,                           // also list the sizes that fit if motifs are cut
}

data Resize {
  nearest: Bool,   // if the size doesn't fit, use the nearest one that does
  cut: Bool,       // cut motifs at the borders' middles and the ground's edge, to fit more sizes
  edge: Wool?,     // if the size doesn't fit, make it up with a plain edge of this wool
  out: cli.File?,  // write to this file
} where not nearest or edge is none, "--edge can't be used with --nearest"

data Unfold {
  out: cli.File?,  // write to this file
}

Command is cli.Cli
Sizes is cli.Cli { count as "-n --count" }
Resize is cli.Cli { edge as "--edge LETTER", out as "-o --out" }
Unfold is cli.Cli { out as "-o --out" }

type Refusal = overwrites_chart | does_not_fit(offer: List<Text>)

fn main() -> u8 {
  command = cli.read<Command>("carpet") catch e { return cli.report(e) }
  run(command) catch e {
    return match e {
      Refusal.does_not_fit(offer) => {
        io.print_error("carpet: " + offer.join("\n"))
        1
      }
      Refusal.overwrites_chart => complain(2, "--out would overwrite the chart itself")
      OrderProblem(problem) => complain(2, problem.message)
      chart_file.Mistake(mistake) => complain(2, mistake.message())
      io.Error(error) => complain(2, "{error}")
    }
  }

  0
}

fn run(command: Command) {
  match command {
    :inspect(source) => inspect(source)
    :sizes(source, order, options) => list_sizes(source, order, options)
    :resize(source, order, options) => write_resized(source, order, options)
    :unfold(source, options) => write_unfolded(source, options)
  }
}

fn inspect(source: cli.FileOrDash) {
  file = load(source)
  density = file.density
  print_lines(report.describe(take_apart(file), density))
}

fn list_sizes(source: cli.FileOrDash, order: Order, options: Sizes) {
  file = load(source)
  density = file.density
  wanted = order.in_knots(density)
  design = take_apart(file)
  print_lines(offer.lines(design, wanted, options.count, density, cuts_if(options.cut)))
}

fn write_resized(source: cli.FileOrDash, order: Order, options: Resize) {
  out = options.out?.path()
  file = load(source, out)
  density = file.density
  wanted = order.in_knots(density)
  design = take_apart(file)
  cuts = cuts_if(options.cut)
  size = if options.nearest {
    nearest(design, wanted, 1, cuts)[0]
  } else if options.edge is not none {
    plain_edge.design_size(design, wanted, cuts) else wanted
  } else {
    wanted
  }

  carpet = Resized.of(design, size, cuts) else {
    var lines = offer.lines(design, wanted, usual_choices, density, cuts)
    lines += offer.advice(design, wanted)
    if options.edge is not none { lines += offer.edge_advice(design, wanted, cuts) }
    fail Refusal.does_not_fit(lines)
  }

  if size != wanted {
    used = measured(size, density)
    how = if options.nearest { "the nearest size, {used}" } else { "{used} inside a plain edge" }
    io.print_error("carpet: using {how}")
  }

  palette = Palette.of_chart(design.chart)
  io.save_or_print(out, add => {
    if options.edge is some(wool) {
      weaving.write(wanted, palette, y => plain_edge.row(carpet, wanted, wool, y), add)
    } else {
      weaving.write(size, palette, y => carpet.row(y), add)
    }
  })
}

fn write_unfolded(source: cli.FileOrDash, options: Unfold) {
  out = options.out?.path()
  chart = load(source, out).chart
  io.save_or_print(out, add => {
    weaving.write(chart.size, Palette.of_chart(chart), y => chart.rows[y], add)
  })
}

fn cuts_if(is_asked: Bool) -> Cuts {
  if is_asked { :allowed } else { :forbidden }
}

fn take_apart(take file: ChartFile) -> Design {
  design = file.design()
  if doubt.warning(design) is some(warning) { io.print_error("carpet: warning: {warning}") }
  design
}

// Refuses a chart that `out` would replace.
fn load(source: cli.FileOrDash, out: Path? = none) -> ChartFile {
  bytes = if source.path() is some(path) {
    refuse_to_replace(io.stat(path), out)
    io.reader(path).read_all()
  } else if io.open_stdin() is some(file) {
    refuse_to_replace(file.stat(), out)
    file.read_all()
  } else {
    io.read_stdin()
  }

  // A byte that isn't UTF-8 does no harm in a comment, and in a row it's refused with its line.
  chart_file.parse(bytes.utf8_lossy())
}

fn refuse_to_replace(chart: io.Stat?, out: Path?) {
  if chart is some(drawing)
      and out is some(path)
      and io.stat(path) is some(target)
      and drawing.is_same_file(target) {
    fail Refusal.overwrites_chart
  }
}

fn print_lines(lines: [Text]) {
  for line in lines { Console.print(line) }
}

fn complain(exit_code: u8, message: Str) -> u8 {
  io.report(exit_code, "carpet: {system.unquoted_line(message)}")
}
