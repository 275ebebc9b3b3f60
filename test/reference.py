"""README.md's recipe for a sample, and the formulas for its confidence, written a second time.

The scripts check the server against these, so they share nothing with it.
"""
import hashlib
import math
import struct

MASK = 2**64 - 1


def siphash24(key, message):
    k0, k1 = struct.unpack("<QQ", key)
    a, b = k0 ^ 0x736F6D6570736575, k1 ^ 0x646F72616E646F6D
    c, d = k0 ^ 0x6C7967656E657261, k1 ^ 0x7465646279746573

    def rotate(x, by):
        return (x << by | x >> 64 - by) & MASK

    def rounds(count):
        nonlocal a, b, c, d
        for _ in range(count):
            a, c = a + b & MASK, c + d & MASK
            b, d = rotate(b, 13) ^ a, rotate(d, 16) ^ c
            a, c = rotate(a, 32) + d & MASK, c + b & MASK
            b, d = rotate(b, 17) ^ c, rotate(d, 21) ^ a
            c = rotate(c, 32)

    padded = message + bytes(7 - len(message) % 8) + bytes([len(message)])
    for (word,) in struct.iter_unpack("<Q", padded):
        d ^= word
        rounds(2)
        a ^= word
    c ^= 0xFF
    rounds(4)
    return a ^ b ^ c ^ d


def draw(seed, log_size, sample_size):
    key = hashlib.sha256(seed.encode()).digest()[:16]
    chosen, counter = set(), 0
    while len(chosen) < min(sample_size, log_size):
        value = siphash24(key, struct.pack("<QQ", log_size, counter))
        if value < 2**64 - 2**64 % log_size:
            chosen.add(value % log_size)
        counter += 1
    return sorted(chosen)


def binomial_tail(draws, chance, at_least):
    """On a log this large, drawing with replacement has the same odds to well over nine places."""
    return 1 - sum(
        math.exp(
            math.log(math.comb(draws, n)) + n * math.log(chance) + (draws - n) * math.log1p(-chance)
        )
        for n in range(at_least)
    )


def exact_tail(log_size, size, tampered, at_least):
    """The textbook's formula. Python divides whole numbers of any size to the nearest float."""
    intact = log_size - tampered
    ways, misses = math.comb(intact, size), 0
    for caught in range(at_least):
        misses += math.comb(tampered, caught) * ways
        ways = ways * (size - caught) // (intact - size + caught + 1)
    return 1 - misses / math.comb(log_size, size)
