// The chance that a sample catches tampering, which is the upper tail of the hypergeometric
// distribution.
//
// It follows the sample one draw at a time, in whole numbers. A draw can only add to a chance, so
// rounding can't make a larger sample look worse, as it could in a sum of floats.
// hypergeometric.stet proves that this gives the same answer as the textbook's formula.
part hypergeometric

import ./sizes { Catch, LogSize, SampleSize, Tampered }

pub type Confidence = Decimal(9)

// A chance is counted in parts of this. Each step rounds down by less than one part, so the most
// steps that are allowed lose less than 10^-11.
const certain = 1_000_000_000_000_000_000
const billion = 1_000_000_000

type Chance = Int where 0 <= it <= certain

// Returns the chance that a sample holds at least `catch_at_least` tampered entries, if the log has
// `tampered` of them. If the log is smaller than that, all of it counts as tampered with.
pub fn confidence(
  log_size: LogSize,
  requested: SampleSize,
  tampered: Tampered,
  catch_at_least: Catch,
) -> Confidence uses nothing {
  spec size = min(requested, log_size)
  spec intact = max(log_size - tampered, 0)

  claim never panics
  claim 0 <= result <= 1
  claim result.units == reported(chance_after(log_size, tampered, size, catch_at_least))

  // It only promises a catch if the sample can't miss, even by drawing every intact entry.
  claim (result == 1) == (size - intact >= catch_at_least)
  claim if catch_at_least > min(size, tampered) { result == 0 }

  // at_least[n] is the chance that the draws so far hold n or more tampered entries.
  var at_least = List<Chance>.filled(catch_at_least + 1, 0)
  at_least[0] = certain
  for drawn in 0..min(requested, log_size) {
    for caught in reverse 0..catch_at_least {
      invariant every n in 0..at_least.size {
        at_least[n]
          == chance_after(log_size, tampered, if n > caught { drawn + 1 } else { drawn }, n)
      }

      exactly = at_least[caught] - at_least[caught + 1]
      at_least[caught + 1] += next_is_tampered(exactly, tampered - caught, log_size - drawn)
    }
  }

  rounded(at_least[catch_at_least])
}

// Returns the part of `chance` in which the next draw is a tampered entry.
fn next_is_tampered(chance: Chance, tampered_left: Int, entries_left: Int) -> Chance {
  require entries_left >= 1
  claim result == share(chance, tampered_left, entries_left)

  if tampered_left <= 0 { return 0 }
  if tampered_left >= entries_left { return chance }
  chance.mul_div(tampered_left, entries_left, :floor) else never
}

// Rounds to the nearest billionth, but never up to 1, which a reader would take as a guarantee.
fn rounded(chance: Chance) -> Confidence {
  claim result.units == reported(chance)

  if chance == certain { return 1 }
  Confidence.units(min((chance + billion / 2) / billion, billion - 1))
}

// A larger sample from the same log never reports a lower confidence.
pub proof fn more_is_never_worse(
  log_size: LogSize,
  smaller: SampleSize,
  larger: SampleSize,
  tampered: Tampered,
  catch_at_least: Catch,
) {
  require smaller <= larger
  claim confidence(log_size, smaller, tampered, catch_at_least)
    <= confidence(log_size, larger, tampered, catch_at_least)

  chance_grows(log_size, tampered, min(smaller, log_size), min(larger, log_size), catch_at_least)
}

// ## For the proofs

// The chance of `caught` or more in `drawn` draws. Either the earlier draws had that many, or they
// were one short and the last was a tampered entry.
spec fn chance_after(log_size: Int, tampered: Int, drawn: Int, caught: Int) -> Int {
  claim 0 <= result <= certain
  claim if caught > max(min(drawn, tampered), 0) { result == 0 }
  claim if caught > 0 and 0 <= drawn <= log_size and tampered > 0 {
    (result == certain) == (drawn - max(log_size - tampered, 0) >= caught)
  }

  if caught <= 0 { return certain }
  if drawn <= 0 { return 0 }
  already = chance_after(log_size, tampered, drawn - 1, caught)
  one_short = chance_after(log_size, tampered, drawn - 1, caught - 1) - already
  already + share(one_short, tampered - (caught - 1), log_size - (drawn - 1))
}

spec fn share(chance: Int, part: Int, whole: Int) -> Int {
  claim 0 <= result <= max(chance, 0)
  claim if chance > 0 { (result == chance) == (part > 0 and part >= whole) }

  if chance <= 0 or part <= 0 { 0 } else if part >= whole { chance } else { chance * part / whole }
}

spec fn reported(chance: Int) -> Int {
  if chance >= certain { billion } else { min((chance + billion / 2) / billion, billion - 1) }
}

proof fn chance_grows(log_size: Int, tampered: Int, fewer: Int, more: Int, caught: Int) {
  require 0 <= fewer <= more
  claim chance_after(log_size, tampered, fewer, caught)
    <= chance_after(log_size, tampered, more, caught)
}
