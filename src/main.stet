// The command: reads a CSV file of subject line tests, and prints or saves their chart or table.
import cli
import io
import system
import ./analysis { Confidence }
import ./chart
import ./experiments
import ./idea_table
import ./merging
import ./parsing
import ./planning { Gain, Goal }

type GroupSize = Int where 1 <= it <= 1_000_000_000, "must be from 1 to a billion"

// Charts subject line tests as an SVG, from a CSV file with the columns test, idea, subject,
// recipients and clicks. Each test has one row whose idea is "control".
data Options {
  file: cli.FileOrDash,  // the CSV file, or - for standard input
  out: cli.File?,  // save the chart or table here instead of printing it
  confidence: Confidence = 95,  // how sure to be that all the intervals hold at once
  title: Text = "Subject line tests",  // the chart's heading
  csv: Bool,  // give a table of the ideas instead of the chart
  worth: Gain?,  // give advice, if this is the smallest gain worth having
  group: GroupSize?,  // the size of a future test's groups (the median control's by default)
  merges: List<cli.AnyText>,  // count the variants tagged OLD under the idea NEW
} where group is none or worth is not none, "--group needs --worth"

Options is cli.Cli {
  file as "FILE",
  out as "-o --out FILE",
  confidence as "--confidence PERCENT",
  title as "--title TEXT",
  worth as "--worth POINTS",
  group as "--group N",
  merges as "--merge OLD=NEW"
}

// Reads the file, or else standard input, unless that's where the output is to be saved.
fn read_input(path: Path?, out_path: Path?, output_name: Str) -> List<u8> {
  if path is none and io.open_stdin() is some(redirected) {
    refuse_overwriting(redirected.stat(), out_path, output_name)
    return redirected.read_all()
  }

  if out_path is not none and stat_of_input(path) is some(input) {
    refuse_overwriting(input, out_path, output_name)
  }

  io.reader_or_stdin(path).read_all()
}

fn stat_of_input(path: Path?) -> io.Stat? {
  if path is some(named) { return io.stat(named) }

  // `open_stdin` doesn't give a file that's partly read, or open for writing too.
  input = try io.stat("/dev/stdin")

  // A terminal may be both the input and the output, and loses nothing by it.
  if input.kind is :file { input } else { none }
}

fn refuse_overwriting(input: io.Stat, out_path: Path?, output_name: Str) {
  if out_path is some(path) and io.stat(path) is some(out) and out.is_same_file(input) {
    fail experiments.InputError {
      message: "the {output_name} would overwrite the file that it's made from",
    }
  }
}

fn run(options: Options) {
  given_merges = merging.parse(options.merges.map(value => value.text()))
  out_path = options.out?.path()
  bytes = read_input(options.file.path(), out_path, if options.csv { "table" } else { "chart" })
  text = bytes.utf8()
    else fail experiments.InputError { message: "the file isn't UTF-8; export it as \"CSV UTF-8\"" }

  as_tagged = parsing.parse(text)
  merges = merging.respell(given_merges, as_tagged)
  tests = merging.apply(as_tagged, merges)
  results = analysis.analyze(tests, options.confidence)
  goal = options.worth.map(worth => {
    Goal { worth, group: options.group else planning.median_control(tests) }
  })

  output = if options.csv {
    idea_table.write(results, goal)
  } else {
    chart.draw(results, options.title, goal, merges)
  }

  io.save_or_print(out_path, add => add(output))
}

fn main() -> u8 {
  options = cli.read<Options>("subject-lines") catch e { return cli.report(e) }
  run(options) catch e {
    return match e {
      experiments.InputError(problem) => report(1, problem.message)
      merging.MergeError(problem) => report(2, problem.message)
      io.Error(problem) => report(2, problem.unquoted())
    }
  }

  0
}

fn report(exit_code: u8, message: Str) -> u8 {
  io.report(exit_code, "subject-lines: {system.unquoted_line(message)}")
}
