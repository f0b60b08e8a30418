// The team's tests, as the rest of the program sees them, and the refusal of a file.
import ./counts { Counts }

// The people who were sent one subject line.
pub data Group { subject: Text, counts: Counts }

// Each idea has one spelling throughout a file, so ideas can be compared with ==.
pub data Variant { idea: Text, group: Group }

pub data Test { name: Text, control: Group, variants: List<Variant> }

// What a control group has in place of an idea.
pub const control_tag = "control"

pub data InputError { message: Text }

pub fn error_on(line: Int, problem: Str) -> InputError {
  InputError { message: "line {line}: {problem}" }
}
