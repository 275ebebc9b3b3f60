// Proves that the confidence agrees with the textbook's formula. Nothing here runs.
part of detection

// The confidence is within a billionth of the share of all possible samples that catch enough.
pub proof fn is_hypergeometric(
  log_size: LogSize,
  requested: SampleSize,
  tampered: Tampered,
  catch_at_least: Catch,
) {
  spec size = min(requested, log_size)
  spec bad = min(tampered, log_size)
  spec samples = choose(log_size, size)
  spec catching = holding_at_least(bad, log_size - bad, size, catch_at_least)
  spec billionths = confidence(log_size, requested, tampered, catch_at_least).units

  claim samples > 0
  claim (billionths - 1) * samples <= 1_000_000_000 * catching <= (billionths + 1) * samples

  chance_is_close(log_size, tampered, size, catch_at_least)
  counts_every_sample(bad, log_size - bad, size)
  fewer_hold_more(bad, log_size - bad, size, catch_at_least)  // So the share is at most 1.
  rounding_is_close(chance_after(log_size, tampered, size, catch_at_least), size, catching, samples)
}

// ## The textbook's formula

// The ways to choose k of n things, by Pascal's triangle.
spec fn choose(n: Int, k: Int) -> Int {
  claim result >= 0 and (result > 0) == (0 <= k <= n)

  if k < 0 or k > n { 0 } else if k == 0 { 1 } else { choose(n - 1, k - 1) + choose(n - 1, k) }
}

// How many samples of this size hold exactly `caught` of the bad entries.
spec fn holding(bad: Int, intact: Int, size: Int, caught: Int) -> Int {
  claim result >= 0

  choose(bad, caught) * choose(intact, size - caught)
}

spec fn holding_at_least(bad: Int, intact: Int, size: Int, caught: Int) -> Int {
  decreases size + 1 - caught
  claim result >= 0

  if caught > size { return 0 }
  holding(bad, intact, size, caught) + holding_at_least(bad, intact, size, caught + 1)
}

// ## How the counts change with one more draw

proof fn choose_one_more(n: Int, k: Int) {
  require n >= 0
  decreases n
  claim (k + 1) * choose(n, k + 1) == (n - k) * choose(n, k)

  if n > 0 {
    choose_one_more(n - 1, k)
    choose_one_more(n - 1, k - 1)
  }
}

// A sample comes from a smaller one by adding a bad entry or an intact one, once for each entry.
proof fn holding_grows(bad: Int, intact: Int, size: Int, caught: Int) {
  require bad >= 0, intact >= 0
  claim (size + 1) * holding(bad, intact, size + 1, caught)
    == (bad - caught + 1) * holding(bad, intact, size, caught - 1)
      + (intact - size + caught) * holding(bad, intact, size, caught)

  choose_one_more(bad, caught - 1)
  choose_one_more(intact, size - caught)  // The same goes for the intact entries.
}

proof fn tail_grows(bad: Int, intact: Int, size: Int, caught: Int) {
  require bad >= 0, intact >= 0
  decreases size + 2 - caught
  claim (size + 1) * holding_at_least(bad, intact, size + 1, caught)
    == (bad + intact - size) * holding_at_least(bad, intact, size, caught)
      + (bad - caught + 1) * holding(bad, intact, size, caught - 1)

  if caught <= size + 1 {
    tail_grows(bad, intact, size, caught + 1)
    holding_grows(bad, intact, size, caught)
  }
}

// Vandermonde's identity.
proof fn counts_every_sample(bad: Int, intact: Int, size: Int) {
  require bad >= 0, intact >= 0, size >= 0
  decreases size
  claim holding_at_least(bad, intact, size, 0) == choose(bad + intact, size)

  if size > 0 {
    counts_every_sample(bad, intact, size - 1)
    tail_grows(bad, intact, size - 1, 0)
    choose_one_more(bad + intact, size - 1)
  }
}

proof fn fewer_hold_more(bad: Int, intact: Int, size: Int, caught: Int) {
  require caught >= 0
  claim holding_at_least(bad, intact, size, caught) <= holding_at_least(bad, intact, size, 0)
}

// ## What rounding loses

// `chance` is under the share that `part` is of `whole`, by at most `lost` of its own parts.
spec fn is_close(chance: Int, lost: Int, part: Int, whole: Int) -> Bool {
  chance * whole <= certain * part <= (chance + lost) * whole
}

// Each draw takes a weighted mean of two chances, which loses no more than they have, and then
// rounds down. So each loses at most one more part.
proof fn chance_is_close(log_size: Int, tampered: Int, size: Int, caught: Int) {
  require 0 <= size <= log_size, tampered >= 0, caught >= 0
  decreases size

  spec bad = min(tampered, log_size)
  spec intact = log_size - bad
  claim is_close(
    chance_after(log_size, tampered, size, caught),
    size,
    holding_at_least(bad, intact, size, caught),
    choose(log_size, size),
  )

  if caught == 0 {
    counts_every_sample(bad, intact, size)
  } else if size > 0 {
    drawn = size - 1
    left = log_size - drawn
    bad_left = (tampered - caught + 1).clamp(0, left)
    one_short = holding(bad, intact, drawn, caught - 1)
    chance_is_close(log_size, tampered, drawn, caught)
    chance_is_close(log_size, tampered, drawn, caught - 1)
    more_is_rarer(log_size, tampered, drawn, caught)
    choose_one_more(log_size, drawn)
    tail_grows(bad, intact, drawn, caught)
    prove one_short == 0 or bad_left == bad - caught + 1
    mean_is_close(
      chance_after(log_size, tampered, drawn, caught),
      chance_after(log_size, tampered, drawn, caught - 1),
      chance_after(log_size, tampered, size, caught),
      holding_at_least(bad, intact, drawn, caught),
      holding_at_least(bad, intact, drawn, caught - 1),
      choose(log_size, drawn),
      bad_left,
      left,
      drawn,
    )
    scaling_is_close(
      chance_after(log_size, tampered, size, caught),
      size,
      holding_at_least(bad, intact, size, caught),
      choose(log_size, size),
      size,
    )
  }
}

proof fn more_is_rarer(log_size: Int, tampered: Int, drawn: Int, caught: Int) {
  claim chance_after(log_size, tampered, drawn, caught)
    <= chance_after(log_size, tampered, drawn, caught - 1)
}

// `mean` is `weight / total` of the way from `low` to `high`, rounded down.
proof fn mean_is_close(
  low: Int,
  high: Int,
  mean: Int,
  low_part: Int,
  high_part: Int,
  whole: Int,
  weight: Int,
  total: Int,
  lost: Int,
) {
  require is_close(low, lost, low_part, whole), is_close(high, lost, high_part, whole)
  require 0 <= weight <= total, total > 0, whole >= 0
  require mean == low + (high - low) * weight / total, low <= high
  claim is_close(mean, lost + 1, (total - weight) * low_part + weight * high_part, total * whole)

  exact = (total - weight) * low + weight * high
  mul_monotonic(mean * total, exact, whole)
  mul_monotonic(exact, (mean + 1) * total, whole)
  mul_monotonic(low * whole, certain * low_part, total - weight)
  mul_monotonic(high * whole, certain * high_part, weight)
  mul_monotonic(certain * low_part, (low + lost) * whole, total - weight)
  mul_monotonic(certain * high_part, (high + lost) * whole, weight)  // the last of the four bounds
}

proof fn scaling_is_close(chance: Int, lost: Int, part: Int, whole: Int, scale: Int) {
  require scale > 0, is_close(chance, lost, scale * part, scale * whole)
  claim is_close(chance, lost, part, whole)
}

proof fn rounding_is_close(chance: Int, lost: Int, part: Int, whole: Int) {
  require is_close(chance, lost, part, whole), 0 <= chance <= certain, 0 <= lost <= billion / 2
  require 0 <= part <= whole
  claim (reported(chance) - 1) * whole <= billion * part <= (reported(chance) + 1) * whole

  if reported(chance) < billion - 1 {
    mul_monotonic(chance + lost, (reported(chance) + 1) * billion, whole)
  }
}
