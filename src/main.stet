// The command: reads a CSV file of subject line tests, and prints or saves their chart or table.
import cli
import io
import system
import ./analysis { Confidence }
import ./chart
import ./experiments { InputError }
import ./idea_table
import ./merging
import ./parsing
import ./planning { Gain, Goal }

type GroupSize = Int where 1 <= it <= 1_000_000_000, "must be from 1 to a billion"

// Charts subject line tests as an SVG, from a CSV file with the columns test, idea, subject,
// recipients and clicks. Each test has one row whose idea is "control".
data Options {
  file: cli.FileOrDash,  // the CSV file, or - for standard input
  out: cli.File?,  // save the chart or table here instead of printing it
  confidence: Confidence = 95,  // how sure to be that all the intervals hold at once
  title: Text = "Subject line tests",  // the chart's heading
  csv: Bool,  // give a table of the ideas instead of the chart
  worth: Gain?,  // give advice, if this is the smallest gain worth having
  group: GroupSize?,  // the size of a future test's groups (the median control's by default)
  merges: List<cli.AnyText>,  // count the variants tagged OLD under the idea NEW
} where group is none or worth is not none, "--group needs --worth"

Options is cli.Cli {
  file as "FILE",
  out as "-o --out FILE",
  confidence as "--confidence PERCENT",
  title as "--title TEXT",
  worth as "--worth POINTS",
  group as "--group N",
  merges as "--merge OLD=NEW"
}

// Where the CSV file comes from.
type Input =
  | named(Path)
  | redirected(io.File)  // Standard input, as a plain `< in.csv` gives it.
  | stream  // Any other: a pipe, a terminal, or a file that's partly read or given with `<>`.

fn Input.open(path: Path?) -> Input {
  if path is some(named) { return :named(named) }
  if io.open_stdin() is some(file) { :redirected(file) } else { :stream }
}

// The file that saving could destroy. Standard input needs both of its cases: only /dev/stdin leads
// to a stream's file, and only asking the open file works on a machine with no /dev/stdin.
fn Input.stat(self) -> io.Stat? {
  match self {
    :named(path) => io.stat(path)
    :redirected(file) => file.stat()
    :stream => {
      behind = try io.stat("/dev/stdin")

      // A terminal may be both the input and the output, and loses nothing by it.
      if behind.kind is :file { behind } else { none }
    }
  }
}

fn Input.is_at(self, path: Path) -> Bool {
  @stat() is some(input) and io.stat(path) is some(other) and other.is_same_file(input)
}

fn Input.read_text(take self) -> Text {
  bytes = match self {
    :named(path) => io.reader(path).read_all()
    :redirected(file) => file.read_all()
    :stream => io.stdin().read_all()
  }

  bytes.into_text()
    else fail InputError { message: "the file isn't UTF-8; export it as \"CSV UTF-8\"" }
}

fn run(options: Options) {
  given_merges = merging.parse(options.merges.map(value => value.text()))
  out_path = options.out?.path()
  input = Input.open(options.file.path())
  if out_path is some(path) and input.is_at(path) {
    output_name = if options.csv { "table" } else { "chart" }
    fail InputError { message: "the {output_name} would overwrite the file that it's made from" }
  }

  as_tagged = parsing.parse(input.read_text())
  merges = merging.respell(given_merges, as_tagged)
  tests = merging.apply(as_tagged, merges)
  results = analysis.analyze(tests, options.confidence)
  goal = options.worth.map(worth => {
    Goal { worth, group: options.group else planning.median_control(tests) }
  })

  output = if options.csv {
    idea_table.write(results, goal)
  } else {
    chart.draw(results, options.title, goal, merges)
  }

  io.save_or_print(out_path, add => add(output))
}

fn main() -> u8 {
  options = cli.read<Options>("subject-lines") catch e { return cli.report(e) }
  run(options) catch e {
    return match e {
      InputError(problem) => report(1, problem.message)
      merging.MergeError(problem) => report(2, problem.message)
      io.Error(problem) => report(2, problem.unquoted())
    }
  }

  0
}

fn report(exit_code: u8, message: Str) -> u8 {
  io.report(exit_code, "subject-lines: {system.unquoted_line(message)}")
}
