// Finds a control that was copied under two test names, and words its refusal.
import ./experiments { Group, Test }

// The names of two tests that tried one idea against the same control.
pub data CopiedControl { first: Text, second: Text }

// How the two tests came to have an idea in common.
pub type Cause = file | merge

// Pooling an idea that both tests tried would count what may be one group twice.
spec fn would_pool_one_control(first: Test, second: Test) -> Bool {
  first.control == second.control
    and first.variants.any(one => second.variants.any(other => one.idea == other.idea))
}

pub spec fn has_copied_control(tests: [Test]) -> Bool {
  any later in 0..tests.size {
    any earlier in 0..later { would_pool_one_control(tests[earlier], tests[later]) }
  }
}

pub fn find(tests: [Test]) -> CopiedControl? {
  claim (result is not none) == has_copied_control(tests)

  var first_tests = Map<(Text, Group), Int>()
  for at, test in tests {
    // A copy among the earlier tests would have ended the search.
    invariant not has_copied_control(tests[..at])
    invariant every done in 0..at {
      every tried in tests[done].variants {
        first_tests.get((tried.idea, tests[done].control)) == done
      }
    }

    for variant in test.variants {
      invariant every (idea, control), user in first_tests {
        0 <= user <= at
          and tests[user].control == control
          and tests[user].variants.any(tried => tried.idea == idea)
      }

      first = first_tests.get_or_insert((variant.idea, test.control), at)
      if first != at {
        return CopiedControl { first: tests[first].name, second: test.name }
      }
    }
  }

  none
}

pub fn CopiedControl.refusal(self, cause: Cause) -> Text {
  tests = "tests \"{@first}\" and \"{@second}\""
  finding = match cause {
    :file => "{tests} have an idea in common, and controls with"
    :merge => "--merge gives {tests} an idea in common, and their controls have"
  }

  "{finding} the same subject, recipients and clicks; if that was one send, use one test name and"
    + " one control row, or else give the controls different subjects, such as by adding the date"
}
