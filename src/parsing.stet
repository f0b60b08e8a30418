// Gathers the file's rows into tests, each with one control group and its variants.
import ./copied_controls
import ./experiments { Group, Test, Variant, control_tag, error_on }
import ./sheet { Row }

// Returns the tests in the order that the file first names them.
pub fn parse(text: Str) -> List<Test> {
  claim if succeeds { not copied_controls.has_copied_control(result) }

  rows = sheet.read_rows(text)
  var rows_by_test = Map<Text, List<Row>>()
  for row in take rows { rows_by_test.get_or_insert(row.test_name, []).push(row) }

  tests = rows_by_test.map((name, test_rows) => assemble_test(name, test_rows))
  if copied_controls.find(tests) is some(copied) {
    line = max(control_line(rows_by_test, copied.first), control_line(rows_by_test, copied.second))
    fail error_on(line, copied.refusal(:file))
  }

  tests
}

fn control_line(rows_by_test: Map<Text, List<Row>>, test_name: Str) -> Int {
  control = rows_by_test.get(test_name)?.first_where(row => row.is_control())
    else panic("every test was assembled from rows with a control")
  control.line
}

fn assemble_test(name: Str, rows: [Row]) -> Test {
  // One row is the control, and each of the others is a variant.
  claim if succeeds {
    result.variants.size == rows.size - 1
      and rows.any(row => row.is_control() and row.group == result.control)
      and every row in rows {
        row.is_control()
          or result.variants.any(variant => variant.idea == row.idea and variant.group == row.group)
      }
  }

  var control: Group? = none, variants = List<Variant>(), subjects = Set<Text>()
  for at, row in rows {
    invariant variants.size == if control is none { at } else { at - 1 }
    invariant if control is some(group) {
      rows[..at].any(done => done.is_control() and done.group == group)
    }

    invariant every done in rows[..at] {
      done.is_control()
        or variants.any(variant => variant.idea == done.idea and variant.group == done.group)
    }

    if not subjects.add(row.group.subject) {
      fail error_on(row.line, "test \"{name}\" already has the subject \"{row.group.subject}\"")
    }

    if not row.is_control() {
      variants.push(Variant { idea: row.idea, group: row.group })
    } else if control is none {
      control = row.group
    } else {
      fail error_on(row.line, "test \"{name}\" already has a control group")
    }
  }

  first_line = rows[0].line
  if variants.is_empty() { fail error_on(first_line, "test \"{name}\" has no variant") }
  control_group = control
    else fail error_on(first_line, "test \"{name}\" has no row whose idea is \"{control_tag}\"")

  Test { name, control: control_group, variants }
}
