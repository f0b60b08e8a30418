// Joins ideas that were tagged under two names, before anything is worked out from the tests.
import ./analysis
import ./copied_controls
import ./experiments { InputError, Test, Variant, control_tag }
import ./tidying { key_of }

// The variants tagged with the old name join the idea that has the new one.
pub data Merge { old_name: Text, new_name: Text }

pub data MergeError { message: Text }

fn refusal(problem: Str) -> MergeError { MergeError { message: "--merge {problem}" } }

// Reads the values of --merge, and keeps their names as they were given.
pub fn parse(values: [Text]) -> List<Merge> {
  merges = values.map(value => parse_value(value))
  new_keys = Set.of(merges.map(merge => key_of(merge.new_name)))
  var old_keys = Set<Text>()
  for merge in merges {
    key = key_of(merge.old_name)
    if new_keys.has(key) {
      fail refusal("has \"{merge.old_name}\" as both an OLD and a NEW")
    }

    if not old_keys.add(key) { fail refusal("has \"{merge.old_name}\" as OLD twice") }
  }

  merges
}

fn parse_value(value: Str) -> Merge {
  (old_name, some(new_name)) = value.cut('=') else fail refusal("takes OLD=NEW, not \"{value}\"")
  for name in [old_name, new_name] {
    key = key_of(name)
    if key.is_empty() {
      fail refusal("needs a name on each side of the = in \"{value}\"")
    }

    if key == control_tag {
      fail refusal("can't take \"{name}\", which marks a control group")
    }
  }

  Merge { old_name, new_name }
}

// Returns the same merges, with their names as the file first spells them.
pub fn respell(merges: [Merge], tests: [Test]) -> List<Merge> {
  spellings = Map.of(analysis.ideas_in(tests), idea => (key_of(idea), idea))
  merges.map(merge => {
    Merge {
      old_name: spelling_of(merge.old_name, spellings),
      new_name: spelling_of(merge.new_name, spellings),
    }
  })
}

fn spelling_of(name: Str, spellings: Map<Text, Text>) -> Text {
  spellings.get(key_of(name)) else fail refusal("names \"{name}\", which isn't an idea in the file")
}

// The name that a variant with this idea ends up under.
spec fn joined_name(idea: Text, merges: [Merge]) -> Text {
  if merges.last_where(merge => merge.old_name == idea) is some(merge) {
    merge.new_name
  } else {
    idea
  }
}

// The test has the same control and the same variants in the same order, each under its joined
// name.
spec fn is_retagged(before: Test, after: Test, merges: [Merge]) -> Bool {
  after.name == before.name
    and after.control == before.control
    and after.variants.size == before.variants.size
    and every at, variant in before.variants {
      after.variants[at].group == variant.group
        and after.variants[at].idea == joined_name(variant.idea, merges)
    }
}

spec fn would_join_one_control(first: Test, second: Test, merges: [Merge]) -> Bool {
  first.control == second.control and first.variants.any(one => {
    second.variants.any(other => joined_name(one.idea, merges) == joined_name(other.idea, merges))
  })
}

spec fn would_join_a_copy(tests: [Test], merges: [Merge]) -> Bool {
  any later in 0..tests.size {
    any earlier in 0..later { would_join_one_control(tests[earlier], tests[later], merges) }
  }
}

// The merges' names have to be spelled as the tests spell them.
pub fn apply(tests: [Test], merges: [Merge]) -> List<Test> {
  // No variant is lost or repeated, and each keeps its own test's control.
  claim if succeeds {
    result.size == tests.size and every at, test in tests { is_retagged(test, result[at], merges) }
  }

  claim if succeeds and merges.is_empty() { result == tests }

  // No total counts a copied control twice, and nothing else is refused.
  claim if succeeds { not copied_controls.has_copied_control(result) }
  claim fails == would_join_a_copy(tests, merges)

  new_names = new_names_in(merges)
  merged = tests.map(test => retag(test, new_names))
  prove every at, test in tests { is_retagged(test, merged[at], merges) }

  // Tests may have matching controls while they have no idea in common, and a merge can end that.
  if copied_controls.find(merged) is some(copied) {
    fail InputError { message: copied.refusal(:merge) }
  }

  merged
}

// This is a loop because `Map.of`'s claims don't say which of two values a repeated key keeps.
fn new_names_in(merges: [Merge]) -> Map<Text, Text> {
  claim every idea: Text { (result.get(idea) else idea) == joined_name(idea, merges) }

  var new_names = Map<Text, Text>()
  for merge in merges { new_names[merge.old_name] = merge.new_name }

  new_names
}

fn retag(test: Test, new_names: Map<Text, Text>) -> Test {
  variants = test.variants.map(variant => {
    Variant { idea: new_names.get(variant.idea) else variant.idea, group: variant.group }
  })

  Test { name: test.name, control: test.control, variants }
}
