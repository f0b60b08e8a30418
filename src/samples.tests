// Builds tests for the other test files.
import random
import ./counts { Counts }
import ./experiments { Group, Test, Variant }

pub fn out_of(clicks: Int, recipients: Int) -> Counts { Counts { clicks, recipients } }

pub fn sample_test(name: Str, control: Counts, variants: [(Str, Counts)]) -> Test {
  var numbered = List<Variant>()
  for at, (idea, counts) in variants {
    numbered.push(Variant { idea, group: Group { subject: "{name} variant {at + 1}", counts } })
  }

  Test { name, control: Group { subject: "{name} control", counts: control }, variants: numbered }
}

// Sends to a group in which everyone has the same chance of clicking.
pub fn send(edit rng: random.Rng, recipients: Int, rate: F64) -> Counts {
  var clicks = 0
  for _ in 0..recipients {
    if rng.chance(rate) { clicks += 1 }
  }

  Counts { clicks, recipients }
}

// Every count of clicks that has any real chance, with that chance.
pub fn outcomes(recipients: Int, rate: F64) -> List<(Counts, F64)> {
  var likely = List<(Counts, F64)>(), chance = (1.0 - rate).powi(recipients)
  for clicks in 0..=recipients {
    if chance > 1e-9 { likely.push((out_of(clicks, recipients), chance)) }
    chance *= F64(recipients - clicks) / F64(clicks + 1) * rate / (1.0 - rate)
  }

  likely
}
