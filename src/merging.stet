// Joins ideas that were tagged under two names, before anything is worked out from the tests.
import ./experiments { InputError, Test, Variant, copied_control_hint }

// The variants tagged with the old name join the idea that has the new one.
pub data Merge { old_name: Text, new_name: Text }

// The merges' names have to be spelled as the tests spell them.
pub fn apply(tests: [Test], merges: [Merge]) -> List<Test> {
  new_names = Map.of(merges, merge => (merge.old_name, merge.new_name))
  merged = tests.map(test => retag(test, new_names))

  // Tests may have matching controls while they have no idea in common, and a merge can end that.
  if experiments.find_copied_control(merged) is some((first, second)) {
    fail InputError {
      message: "--merge gives tests \"{first}\" and \"{second}\" an idea in common, and their"
        + " controls have the same subject, recipients and clicks; {copied_control_hint}",
    }
  }

  merged
}

fn retag(test: Test, new_names: Map<Text, Text>) -> Test {
  variants = test.variants.map(variant => {
    Variant { idea: new_names.get(variant.idea) else variant.idea, group: variant.group }
  })

  Test { name: test.name, control: test.control, variants }
}
