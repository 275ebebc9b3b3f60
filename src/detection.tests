import big { Nat }
import ./sizes { max_log_size }

test "some chances that are known" {
  expect confidence(6, 3, 1, 1) == 0.5
  expect confidence(3, 2, 1, 1) == 0.666666667
  expect confidence(52, 5, 4, 1) == 0.341158002  // an ace in a hand of five cards
  expect confidence(49, 6, 6, 3) == 0.018637545  // three or more numbers in a lottery
}

test "an empty sample catches nothing, and a whole log catches all that there is" {
  expect confidence(0, 10, 1, 1) == 0 and confidence(10, 0, 1, 1) == 0
  expect confidence(10, 99, 3, 3) == 1 and confidence(10, 99, 3, 4) == 0
}

test "a log that's smaller than the tampering counts as all tampered with" {
  expect confidence(5, 2, 100, 2) == 1 and confidence(5, 99, 100, 6) == 0
}

test "a sample that could miss never reports 1" {
  expect confidence(1000, 500, 500, 1) == 0.999999999
  expect confidence(1000, 501, 500, 1) == 1
}

fn nat(n: Int) -> Nat { Nat.from_u64(u64(n)) }
fn divided(a: Nat, b: Nat) -> Nat { (a.div_rem(b) else panic("b isn't 0")).quotient }

fn choose(n: Int, k: Int) -> Nat {
  if k < 0 or k > n { return Nat.zero() }
  var ways = nat(1)
  for i in 0..k { ways = divided(ways.mul(nat(n - i)), nat(i + 1)) }
  ways
}

// The textbook's formula, in exact arithmetic: the share of all samples that catch enough. It's
// in units of 10^-15.
fn by_counting(log_size: Int, size: Int, tampered: Int, catch_at_least: Int) -> Int {
  var samples = Nat.zero()
  for caught in catch_at_least..size + 1 {
    samples = samples.add(choose(tampered, caught).mul(choose(log_size - tampered, size - caught)))
  }

  share = divided(samples.mul(nat(10.pow(15))), choose(log_size, size))
  Int(share.to_u64() else panic("a share is at most 1"))
}

// It may be off by half of the last place, and by what the steps lose. Just under 1, it's rounded
// down instead.
fn is_near(given: Confidence, exact: Int) -> Bool {
  if exact > 999_999_999_000_000 { return given >= 0.999999999 }
  (given.units * 1_000_000 - exact).abs() <= 510_000
}

fn agrees(log_size: LogSize, size: SampleSize, tampered: Tampered, catch_at_least: Catch) -> Bool {
  exact = by_counting(log_size, size, tampered, catch_at_least)
  is_near(confidence(log_size, size, tampered, catch_at_least), exact)
}

test "it agrees with the textbook on every small log" {
  for log_size in 1..=14 {
    for size in 0..=log_size {
      for tampered in 1..=log_size {
        for wanted in 1..=tampered + 1 { expect agrees(log_size, size, tampered, wanted) }
      }
    }
  }
}

test "it agrees with the textbook on large logs" {
  log_size = each(1000, 123_456_789, max_log_size)
  expect agrees(log_size, 150, log_size / each(2, 7, 100), each(1, 2, 20, 75))
}

// The odds are the same if the sample is fixed and the tampered entries are chosen at random.
// Counting that way round keeps the numbers small, however large the sample is.
test "it agrees with the textbook on a large sample that's a good part of its log" {
  set_time_limit(120s)
  (log_size, size, tampered, catch_at_least) = each(
    (2000, 1000, 200, 100),
    (30_000, 10_000, 12, 1),
    (20_001, 20_000, 100, 100),
    (100_001, 100_000, 1, 1),
    (110_000, 100_000, 25, 23),
    (200_000, 100_000, 20, 2),
    (250_000, 100_000, 250, 100),
    (1_000_000, 99_999, 300, 40),
  )

  given = confidence(log_size, size, tampered, catch_at_least)
  expect is_near(given, by_counting(log_size, tampered, size, catch_at_least))
  expect 0.01 < given < 1  // A chance that's next to 0 would agree however it was worked out.
}
