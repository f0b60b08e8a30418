// Builds counts, tests and files for the other test files.
import random
import ./counts { Counts }
import ./experiments { Group, Test, Variant }

pub fn out_of(clicks: Int, recipients: Int) -> Counts { Counts { clicks, recipients } }

// A group that's small enough to generate many of.
pub data Small { clicks: u8, others: u8 }

// Each of the others stands for `scale` people who didn't click.
pub fn Small.counts(self, scale: Int = 1) -> Counts {
  out_of(@clicks, Int(@clicks) + scale * Int(@others) + 1)
}

pub fn sample_test(name: Str, control: Counts, variants: [(Str, Counts)]) -> Test {
  var numbered = List<Variant>()
  for at, (idea, counts) in variants {
    numbered.push(Variant { idea, group: Group { subject: "{name} variant {at + 1}", counts } })
  }

  Test { name, control: Group { subject: "{name} control", counts: control }, variants: numbered }
}

// Sends to a group in which everyone has the same chance of clicking.
pub fn send(edit rng: random.Rng, recipients: Int, rate: F64) -> Counts {
  var clicks = 0
  for _ in 0..recipients {
    if rng.chance(rate) { clicks += 1 }
  }

  Counts { clicks, recipients }
}

// Every count of clicks that has any real chance, with that chance.
pub fn outcomes(recipients: Int, rate: F64) -> List<(Counts, F64)> {
  var likely = List<(Counts, F64)>(), chance = (1.0 - rate).powi(recipients)
  for clicks in 0..=recipients {
    if chance > 1e-9 { likely.push((out_of(clicks, recipients), chance)) }
    chance *= F64(recipients - clicks) / F64(clicks + 1) * rate / (1.0 - rate)
  }

  likely
}

pub const header = "test,idea,subject,recipients,clicks\n"

// A file with a clear winner, a shared control, a disagreement and a small test.
pub const five_ideas = header + """
  Jan 6,control,January checklist,1200,44
  Jan 6,Question,Is your garden ready?,1200,71
  Jan 6,Number,7 jobs for January,1200,49
  Feb 3,control,Pruning fruit trees,1500,57
  Feb 3,Number,3 cuts to make,750,33
  Feb 3,Number,5 pruning slips,750,27
  Apr 7,control,Slug guide,2000,74
  Apr 7,Question,What's eating your lettuce?,2000,129
  Apr 7,Urgency,Act before the slugs do,2000,56
  Mar 17,control,Spring bulbs,1400,52
  Mar 17,Emoji,Spring bulbs 🌷,1400,88
  Apr 21,control,Frost warning,1300,79
  Apr 21,Emoji,Frost warning 🥶,1300,44
  May 5,control,Balcony gardens,600,22
  May 5,Name,"A balcony garden for you, \{name}",600,29
  """
