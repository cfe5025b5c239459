// The `carpet` command. Only this module reads or writes anything.
import cli
import io
import system
import ./chart_file { ChartFile }
import ./design { Design }
import ./doubt
import ./offer
import ./order { Density, Order, OrderProblem }
import ./plain_edge { Wool }
import ./repeat { Cuts }
import ./report
import ./request { Fallback, Request }
import ./sizes { ChoiceCount }
import ./weaving { Palette }

// Rebuilds a carpet's knot chart at a new size.
type Command =
  | inspect(chart: cli.FileOrDash)  // describe a chart's borders, repeats and mirror lines
  | sizes(chart: cli.FileOrDash, size: Order, Sizes)  // list the nearest sizes that fit
  | resize(chart: cli.FileOrDash, size: Order, Resize)  // write the full chart at a new size
  | unfold(chart: cli.FileOrDash, Unfold)  // write the full chart at its own size

data Sizes {
  count: ChoiceCount = offer.usual_choices,  // how many sizes to list
  cut: Bool,                                 // also list the sizes that fit if motifs are cut
}

data Resize {
  nearest: Bool,   // if the size doesn't fit, use the nearest one that does
  cut: Bool,       // cut motifs at the borders' middles and the ground's edge, to fit more sizes
  edge: Wool?,     // if the size doesn't fit, make it up with a plain edge of this wool
  out: cli.File?,  // write to this file
} where not nearest or edge is none, "--edge can't be used with --nearest"

data Unfold {
  out: cli.File?,  // write to this file
}

Command is cli.Cli
Sizes is cli.Cli { count as "-n --count" }
Resize is cli.Cli { edge as "--edge LETTER", out as "-o --out" }
Unfold is cli.Cli { out as "-o --out" }

type Refusal = overwrites_chart | does_not_fit(offer: List<Text>)

fn main() -> u8 {
  command = cli.read<Command>("carpet") catch e { return cli.report(e) }
  run(command) catch e {
    return match e {
      Refusal.does_not_fit(offer) => {
        io.print_error("carpet: " + offer.join("\n"))
        1
      }
      Refusal.overwrites_chart => complain(2, "--out would overwrite the chart itself")
      OrderProblem(problem) => complain(2, problem.message)
      chart_file.Mistake(mistake) => complain(2, mistake.message())
      io.Error(error) => complain(2, "{error}")
    }
  }

  0
}

fn run(command: Command) {
  match command {
    :inspect(source) => inspect(source)
    :sizes(source, order, options) => list_sizes(source, order, options)
    :resize(source, order, options) => write_resized(source, order, options)
    :unfold(source, options) => write_unfolded(source, options)
  }
}

fn inspect(source: cli.FileOrDash) {
  file = load(source)
  density = file.density  // Using the file after it's taken apart would copy the whole chart.
  print_lines(report.describe(take_apart(file), density))
}

fn list_sizes(source: cli.FileOrDash, order: Order, options: Sizes) {
  file = load(source)
  request = request_for(order, file.density, options.cut)
  print_lines(offer.lines(take_apart(file), request, options.count))
}

fn write_resized(source: cli.FileOrDash, order: Order, options: Resize) {
  out = options.out?.path()
  file = load(source, out)
  request = request_for(order, file.density, options.cut, options.fallback())
  design = take_apart(file)

  carpet = request.carpet(design) else fail Refusal.does_not_fit(offer.refusal(design, request))
  if offer.notice(request, carpet.size) is some(notice) { io.print_error("carpet: {notice}") }
  io.save_or_print(out, add => request.write(carpet, add))
}

fn write_unfolded(source: cli.FileOrDash, options: Unfold) {
  out = options.out?.path()
  chart = load(source, out).chart
  io.save_or_print(out, add => {
    weaving.write(chart.size, Palette.of_chart(chart), y => chart.rows[y], add)
  })
}

fn request_for(
  order: Order,
  density: Density?,
  may_cut: Bool,
  fallback: Fallback = :refuse,
) -> Request {
  cuts: Cuts = if may_cut { :allowed } else { :forbidden }
  Request { size: order.in_knots(density), density, cuts, fallback }
}

fn Resize.fallback(self) -> Fallback {
  if @edge is some(wool) { :add_edge(wool) } else if @nearest { :use_nearest } else { :refuse }
}

fn take_apart(take file: ChartFile) -> Design {
  design = file.design()
  if doubt.warning(design) is some(warning) { io.print_error("carpet: warning: {warning}") }
  design
}

// Refuses a chart that `out` would replace.
fn load(source: cli.FileOrDash, out: Path? = none) -> ChartFile {
  bytes = if source.path() is some(path) {
    refuse_to_replace(io.stat(path), out)
    io.reader(path).read_all()
  } else if io.open_stdin() is some(file) {
    refuse_to_replace(file.stat(), out)
    file.read_all()
  } else {
    io.read_stdin()
  }

  // A byte that isn't UTF-8 does no harm in a comment, and in a row it's refused with its line.
  chart_file.parse(bytes.utf8_lossy())
}

fn refuse_to_replace(chart: io.Stat?, out: Path?) {
  if chart is some(drawing)
      and out is some(path)
      and io.stat(path) is some(target)
      and drawing.is_same_file(target) {
    fail Refusal.overwrites_chart
  }
}

fn print_lines(lines: [Text]) {
  for line in lines { Console.print(line) }
}

fn complain(exit_code: u8, message: Str) -> u8 {
  io.report(exit_code, "carpet: {system.unquoted_line(message)}")
}
