// Reads the team's CSV file into tests, each with one control group and its variants.
import ./counts { Counts }
import ./sheet { Row }

// The people who were sent one subject line.
pub data Group { subject: Text, counts: Counts }

// Each idea has one spelling throughout a file, so ideas can be compared with ==.
pub data Variant { idea: Text, group: Group }

pub data Test { name: Text, control: Group, variants: List<Variant> }

pub data InputError { message: Text }

pub fn error_on(line: Int, problem: Str) -> InputError {
  InputError { message: "line {line}: {problem}" }
}

// What a control group has in place of an idea.
pub const control_tag = "control"

// Pooling an idea that both tests tried would count what may be one group twice.
spec fn would_pool_one_control(first: Test, second: Test) -> Bool {
  first.control == second.control
    and first.variants.any(one => second.variants.any(other => one.idea == other.idea))
}

pub spec fn has_copied_control(tests: [Test]) -> Bool {
  any later in 0..tests.size {
    any earlier in 0..later { would_pool_one_control(tests[earlier], tests[later]) }
  }
}

pub const copied_control_hint = "if that was one send, use one test name and one control row, or"
  + " else give the controls different subjects, such as by adding the date"

// Returns the tests in the order that the file first names them.
pub fn parse(text: Str) -> List<Test> {
  claim if succeeds { not has_copied_control(result) }

  rows = sheet.read_rows(text)
  var rows_by_test = Map<Text, List<Row>>()
  for row in take rows { rows_by_test.get_or_insert(row.test_name, []).push(row) }

  tests = rows_by_test.map((name, test_rows) => assemble_test(name, test_rows))
  if find_copied_control(tests) is some((first, second)) {
    fail error_on(
      max(control_line(rows_by_test, first), control_line(rows_by_test, second)),
      "tests \"{first}\" and \"{second}\" have an idea in common, and controls with the same"
        + " subject, recipients and clicks; {copied_control_hint}",
    )
  }

  tests
}

// Returns the names of two tests that tried one idea against the same control.
pub fn find_copied_control(tests: [Test]) -> (Text, Text)? {
  claim (result is not none) == has_copied_control(tests)

  var first_tests = Map<(Text, Group), Int>()
  for at, test in tests {
    // A copy among the earlier tests would have ended the search.
    invariant not has_copied_control(tests[..at])
    invariant every done in 0..at {
      every tried in tests[done].variants {
        first_tests.get((tried.idea, tests[done].control)) == done
      }
    }

    for variant in test.variants {
      invariant every (idea, control), user in first_tests {
        0 <= user <= at
          and tests[user].control == control
          and tests[user].variants.any(tried => tried.idea == idea)
      }

      first = first_tests.get_or_insert((variant.idea, test.control), at)
      if first != at { return (tests[first].name, test.name) }
    }
  }

  none
}

fn control_line(rows_by_test: Map<Text, List<Row>>, test_name: Str) -> Int {
  control = rows_by_test.get(test_name)?.first_where(row => row.is_control())
    else panic("every test was assembled from rows with a control")
  control.line
}

fn assemble_test(name: Str, rows: [Row]) -> Test {
  // One row is the control, and each of the others is a variant.
  claim if succeeds {
    result.variants.size == rows.size - 1
      and rows.any(row => row.is_control() and row.group == result.control)
      and every row in rows {
        row.is_control()
          or result.variants.any(variant => variant.idea == row.idea and variant.group == row.group)
      }
  }

  var control: Group? = none, variants = List<Variant>(), subjects = Set<Text>()
  for at, row in rows {
    invariant variants.size == if control is none { at } else { at - 1 }
    invariant if control is some(group) {
      rows[..at].any(done => done.is_control() and done.group == group)
    }

    invariant every done in rows[..at] {
      done.is_control()
        or variants.any(variant => variant.idea == done.idea and variant.group == done.group)
    }

    if not subjects.add(row.group.subject) {
      fail error_on(row.line, "test \"{name}\" already has the subject \"{row.group.subject}\"")
    }

    if not row.is_control() {
      variants.push(Variant { idea: row.idea, group: row.group })
    } else if control is none {
      control = row.group
    } else {
      fail error_on(row.line, "test \"{name}\" already has a control group")
    }
  }

  first_line = rows[0].line
  if variants.is_empty() { fail error_on(first_line, "test \"{name}\" has no variant") }
  control_group = control
    else fail error_on(first_line, "test \"{name}\" has no row whose idea is \"{control_tag}\"")

  Test { name, control: control_group, variants }
}
