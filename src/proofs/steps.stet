// What Euclid's steps keep true.

part of poly

// Each array is a remainder and its cofactors.
spec fn are_remainders(upper: [u64; 3], lower: [u64; 3], a: Int, b: Int) -> Bool {
  gcd_of(upper[0], lower[0]) == gcd_of(a, b)
    and algebra.is_made(upper[0], upper[1], upper[2], a, b)
    and algebra.is_made(lower[0], lower[1], lower[2], a, b)
    and leave_room(upper, lower[0])
    and leave_room(lower, upper[0])
}

// Cofactors grow no faster than the other remainder shrinks, so they stay in a word.
spec fn leave_room(row: [u64; 3], other: u64) -> Bool {
  max(degree_of(row[1]), degree_of(row[2])) + degree_of(other) < 64
}

proof fn word_step(upper: [u64; 3], lower: [u64; 3], shift: Int, added: [u64; 3], a: u64, b: u64) {
  require are_remainders(upper, lower, a, b), lower[0] != 0
  require 0 <= shift == upper[0].bit_width() - lower[0].bit_width()
  require every i in 0..3 { added[i] == lower[i] <<% shift }
  claim are_remainders([upper[0] ^ added[0], upper[1] ^ added[1], upper[2] ^ added[2]], lower, a, b)
  claim (upper[0] ^ added[0]).bit_width() < upper[0].bit_width()

  power = shift_up(1, shift)
  algebra.degree_of_word(upper[0])
  algebra.degree_of_word(lower[0])
  prove every i in 0..3 {
    upper[i] ^ added[i] == plus(upper[i], times(power, lower[i]))
      and degree_of(upper[i] ^ added[i]) <= max(degree_of(upper[i]), degree_of(lower[i]) + shift)
      and (i > 0 or degree_of(upper[0] ^ added[0]) < degree_of(upper[0]))
  } by {
    algebra.shifts_of_word(lower[i], shift)
    algebra.degree_of_shift_up(lower[i], shift)
    algebra.degree_of_plus(upper[i], added[i])
    algebra.times_power(lower[i], shift)
    algebra.xor_is_plus(upper[i], added[i])
  }

  algebra.euclids_step(upper[0], lower[0], power)
  algebra.cofactors_follow(upper[0], upper[1], upper[2], lower[0], lower[1], lower[2], power, a, b)
}

inline spec fn Pair.two(self) -> Two { Two { upper: @upper.value(), lower: @lower.value() } }

spec fn progress_of(remainders: Pair, cofactors: [Pair]) -> Progress {
  zero = Two { upper: 0, lower: 0 }
  Progress {
    remainders: remainders.two(),
    first: if cofactors.size > 0 { cofactors[0].two() } else { zero },
    second: if cofactors.size > 1 { cofactors[1].two() } else { zero },
  }
}

spec fn is_strip_of(strip: Strip, pair: Pair, i: Int) -> Bool {
  every lane in 0..8 {
    strip.upper[lane] == algebra.word_at(pair.upper.words(), 8 * i + lane)
      and strip.lower[lane] == algebra.word_at(pair.lower.words(), 8 * i + lane)
  }
}

proof fn strips_hold(strips: [Strip], pair: Pair) {
  require pair.degree() < 512 * strips.size,
    every i in 0..strips.size { is_strip_of(strips[i], pair, i) }
  claim rounds.two_of(strips) == pair.two()

  algebra.same_words(rounds.uppers(strips), pair.upper.words())
  algebra.same_words(rounds.lowers(strips), pair.lower.words())
}
