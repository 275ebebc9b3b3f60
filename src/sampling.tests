import ./sizes { max_log_size, max_sample_size }

// These came from a separate program that follows README.md's recipe. If one fails, the samples
// that are already stored can no longer be confirmed.
test "a seed and a log size always give the same sample" {
  expect draw("2027-Q1", 1000, 5) == [14, 359, 417, 469, 677]
  expect draw("2027-Q1", 1001, 5) == [37, 42, 544, 653, 723]
  expect draw("2027-Q2", 1000, 5) == [84, 96, 135, 693, 834]
  expect draw("prüfung", 10, 7) == [1, 3, 4, 5, 6, 8, 9]
  expect draw("2027-Q1", max_log_size, 2) == [1144616071228658, 2600656335297315]
}

// On a log of this size one hash in 2,049 is skipped, and this seed's second is one of those.
test "a draw goes on with the next counter after a hash that it skips" {
  (seed, log_size) = ("skip 1756", 9_002_803_354_665_472)
  expect position_for(hash_at(key_from(seed), log_size, 1), log_size) is none
  expect draw(seed, log_size, 3) == [203347068966167, 6613222438469858, 8271213263027386]
}

test "a log that's no larger than the request is checked in full" {
  expect draw("seed", 0, 5) == []
  expect draw("seed", 1, 5) == [0]
  expect draw("seed", 4, 4) == [0, 1, 2, 3]
  expect draw("seed", 4, max_sample_size) == [0, 1, 2, 3]
}

test "a larger sample includes a smaller one" (seed: Seed, log_size: LogSize, size: u8, more: u8) {
  larger = Set.of(draw(seed, log_size, Int(size) + more))
  expect draw(seed, log_size, size).all(position => larger.has(position))
}

// The confidence assumes this. There are 20 ways to choose 3 of 6, and a fair draw has a
// chi-squared over 43.8 for one set of seeds in a thousand.
test "every sample is as likely as any other" {
  var counts = Map<List<Int>, Int>()
  for n in 0..20_000 { counts.increment(draw("seed {n}", 6, 3)) }

  expect counts.size == 20
  chi_squared = F64(counts.values().sum(count => (count - 1000) * (count - 1000))) / 1000.0
  expect chi_squared < 43.8
}

test "the hashes that would favor some positions are skipped" {
  expect position_for(18446744073709551609, 10) == 9
  expect position_for(18446744073709551610, 10) is none
  expect position_for(u64.max_value(), 8) == 7
}
