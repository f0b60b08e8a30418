// Decides what the team should do next with an idea.
import ./analysis { Analysis, Idea }
import ./planning { Goal }

pub type Advice = drop | adopt | test_more(tests: Int) | out_of_reach | look_closer

pub fn advise(analysis: Analysis, idea: Idea, goal: Goal) -> Advice {
  // An average can hide what works, so where results disagree, every variant has to bear it out.
  is_agreed = idea.disagreement is none
  if idea.interval.high < goal.worth {
    are_all_short = idea.comparisons.all(row => row.interval.estimate < goal.worth)
    return if is_agreed or are_all_short { :drop } else { :look_closer }
  }

  if idea.interval.verdict() is :winner {
    are_all_ahead = idea.comparisons.all(row => row.interval.estimate > 0)
    return if is_agreed or are_all_ahead { :adopt } else { :look_closer }
  }

  if not is_agreed { return :look_closer }
  tests = planning.fewest_tests(analysis, idea, goal) else return :out_of_reach
  :test_more(tests)
}
