// Decides what the team should do next with an idea.
import ./analysis { Analysis, Idea }
import ./intervals { Points }
import ./planning { Goal, Limit }

pub type Advice = drop | adopt | test_more(tests: Int) | out_of_reach(Limit) | look_closer(Doubt)

// Why the average can't be taken at its word: the idea has a note, or else a Winner or a Worse goes
// against it.
pub type Doubt = disagreement | clear_variant

pub fn advise(analysis: Analysis, idea: Idea, goal: Goal) -> Advice {
  spec has_note = idea.disagreement is not none
  spec is_too_small = idea.interval.high < goal.worth
  spec helps = idea.interval.low > 0
  spec is_drop_in_doubt = any row in idea.comparisons {
    row.interval.estimate >= goal.worth and (has_note or row.interval.low > 0)
  }

  spec is_adoption_in_doubt = any row in idea.comparisons {
    row.interval.high < 0 or (has_note and row.interval.estimate <= 0)
  }

  claim (result is :drop) == (is_too_small and not is_drop_in_doubt)
  claim (result is :adopt) == (helps and not is_too_small and not is_adoption_in_doubt)
  claim (result is :look_closer(_))
    == ((has_note or is_too_small or helps) and result is not :drop | :adopt)
  claim if result is :look_closer(doubt) { (doubt is :disagreement) == has_note }
  claim if result is :test_more(tests) { planning.fewest_tests(analysis, idea, goal) == tests }
  claim if result is :out_of_reach(_) { planning.fewest_tests(analysis, idea, goal) is none }

  // Nothing is given up while it may be worth having, or taken up while it may do no good.
  claim every possible: Points {
    if idea.interval.low <= possible <= idea.interval.high {
      (possible < goal.worth or result is not :drop) and (possible > 0 or result is not :adopt)
    }
  }

  // With a note or without, an idea with a Worse is never adopted, and one with a Winner that
  // reaches the worthwhile gain is never dropped.
  claim every row in idea.comparisons {
    (row.interval.high >= 0 or result is not :adopt)
      and (row.interval.low <= 0 or row.interval.estimate < goal.worth or result is not :drop)
  }

  // More tests are only considered while the interval holds both zero and the worthwhile gain.
  claim if result is :test_more(_) | :out_of_reach(_) {
    idea.interval.low <= 0 and goal.worth <= idea.interval.high
  }

  // An average can hide what works, so every clear variant has to bear it out. Where results
  // disagree, the unclear ones have to as well.
  is_agreed = idea.disagreement is none
  look_closer = Advice.look_closer(if is_agreed { :clear_variant } else { :disagreement })
  bars = idea.comparisons
    .map(row => row.interval)
    .filter(bar => bar.verdict() is not :unclear or not is_agreed)
  if idea.interval.high < goal.worth {
    return if bars.all(bar => bar.estimate < goal.worth) { :drop } else { look_closer }
  }

  if idea.interval.verdict() is :winner {
    return if bars.all(bar => bar.estimate > 0) { :adopt } else { look_closer }
  }

  if not is_agreed { return look_closer }
  tests = planning.fewest_tests(analysis, idea, goal)
    else return :out_of_reach(planning.tighter_limit(analysis, goal.group))
  :test_more(tests)
}
