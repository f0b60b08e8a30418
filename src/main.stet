// The command: reads a CSV file of subject line tests, and prints or saves their chart.
import cli
import io
import system
import ./analysis { Confidence }
import ./chart
import ./experiments

// Charts subject line tests as an SVG, from a CSV file with the columns test, idea, subject,
// recipients and clicks. Each test has one row whose idea is "control".
data Options {
  file: cli.FileOrDash,                // the CSV file, or - for standard input
  out: cli.File?,                      // save the chart here instead of printing it
  confidence: Confidence = 95,         // how sure to be that all the intervals hold at once
  title: Text = "Subject line tests",  // the chart's heading
}

Options is cli.Cli {
  file as "FILE",
  out as "-o --out SVG",
  confidence as "--confidence PERCENT",
  title as "--title TEXT"
}

// Reads the file, or else standard input, unless that's where the chart is to be saved.
fn read_input(path: Path?, out_path: Path?) -> List<u8> {
  if path is none and io.open_stdin() is some(redirected) {
    refuse_overwriting(redirected.stat(), out_path)
    return redirected.read_all()
  }

  if path is some(named) and io.stat(named) is some(input) { refuse_overwriting(input, out_path) }
  io.reader_or_stdin(path).read_all()
}

fn refuse_overwriting(input: io.Stat, out_path: Path?) {
  if out_path is some(path) and io.stat(path) is some(out) and out.is_same_file(input) {
    fail experiments.InputError {
      message: "the chart would overwrite the file that it's made from",
    }
  }
}

fn run(options: Options) {
  out_path = options.out?.path()
  bytes = read_input(options.file.path(), out_path)
  text = bytes.utf8()
    else fail experiments.InputError { message: "the file isn't UTF-8; export it as \"CSV UTF-8\"" }

  results = analysis.analyze(experiments.parse(text), options.confidence)
  picture = chart.draw(results, options.title)
  io.save_or_print(out_path, add => add(picture))
}

fn main() -> u8 {
  options = cli.read<Options>("subject-lines") catch e { return cli.report(e) }
  run(options) catch e {
    return match e {
      experiments.InputError(problem) => report(1, problem.message)
      io.Error(problem) => report(2, problem.unquoted())
    }
  }

  0
}

fn report(exit_code: u8, message: Str) -> u8 {
  io.report(exit_code, "subject-lines: {system.unquoted_line(message)}")
}
