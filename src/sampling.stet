// Draws a sample of a log's positions from a seed.
//
// Auditors redraw old samples, some with programs of their own, so what this returns must never
// change. README.md gives the recipe.
import sha256
import siphash
import ./sizes { LogSize, SampleSize }

pub type Seed = Text where 1 <= it.char_count() <= 200

// Returns the positions to check, counted from 0, in rising order.
pub fn draw(seed: Str, log_size: LogSize, requested: SampleSize) -> List<Int> uses nothing {
  claim result.size == min(requested, log_size)
  claim every position in result { 0 <= position < log_size }
  claim every i in 0..result.size {
    every j in 0..i { result[j] < result[i] }
  }

  key = key_from(seed)
  var chosen = Set<Int>(), counter: u64 = 0
  while chosen.size < min(requested, log_size) {
    invariant every position in chosen { 0 <= position < log_size }

    if position_for(hash_at(key, log_size, counter), log_size) is some(position) {
      chosen.add(position)
    }

    counter += 1
  }

  chosen.keys().sorted()
}

fn key_from(seed: Str) -> [u8; 16] {
  digest = sha256.sha256(seed)
  var key: [u8; 16] = [0; 16]
  for i in 0..16 { key[i] = digest[i] }
  key
}

// The log's size is hashed too, so that a log that has grown gets an unrelated sample.
fn hash_at(key: [u8; 16], log_size: LogSize, counter: u64) -> u64 {
  siphash.siphash(key, concat([u64(log_size).le_bytes(), counter.le_bytes()]))
}

// Each block of `log_size` hashes gives every position once. The last block may be cut short, so
// its hashes give none, or they would favor the start of the log.
fn position_for(hash: u64, log_size: LogSize) -> Int? {
  require log_size > 0
  claim if result is some(position) { position == hash % log_size }
  claim (result is not none) == (hash < (1 << 64) - (1 << 64) % log_size)

  size = u64(log_size)
  position = hash % size
  if hash - position > u64.max_value() - (size - 1) { return none }
  Int(position)
}
