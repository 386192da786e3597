// Why dropping factors of x leaves a greatest common divisor alone.

part of word_factoring

// The polynomial that an `Odd` stands for.
inline spec fn whole_of(odd: Odd) -> Int { plus(1, shift_up(odd, 1)) }

proof fn word_from_odd_part(word: u64) {
  require word != 0

  spec zeros = word.trailing_zeros()
  spec whole = shift_up(whole_of((word >> 1) >> zeros), zeros)
  claim word == whole

  k = algebra.difference(word, whole)
  algebra.terms_of_word(word, k)
  algebra.terms_of_word((word >> 1) >> zeros, k - zeros - 1)
  algebra.compare(word, whole)
}

// The sum of two has no constant term, and `rest` is its odd part.
proof fn binary_step(a: Odd, b: Odd, rest: Odd, zeros: Int) {
  require zeros >= 0, (a ^ b) == shift_up(whole_of(rest), zeros)
  claim gcd_of(whole_of(rest), whole_of(b)) == gcd_of(whole_of(a), whole_of(b))

  algebra.xor_is_plus(a, b)
  algebra.euclids_step(whole_of(a), whole_of(b), 1)
  algebra.gcd_with_odd(whole_of(rest), whole_of(b), zeros + 1)
}

proof fn gcd_with_itself(p: Int) {
  require p >= 0
  claim gcd_of(p, p) == p

  algebra.euclids_step(0, p, 1)
}

// Two polynomials share the fewer of their factors of x.
proof fn shared_zeros(a: Odd, a_zeros: Int, b: Odd, b_zeros: Int) {
  require 0 <= a_zeros, 0 <= b_zeros

  spec (p, q, fewer) = (whole_of(a), whole_of(b), min(a_zeros, b_zeros))
  claim gcd_of(shift_up(p, a_zeros), shift_up(q, b_zeros)) == shift_up(gcd_of(p, q), fewer)

  algebra.shifts_add(p, a_zeros - fewer, fewer)
  algebra.shifts_add(q, b_zeros - fewer, fewer)
  algebra.gcd_of_shifts(shift_up(p, a_zeros - fewer), shift_up(q, b_zeros - fewer), fewer)
  algebra.gcd_with_odd(p, q, a_zeros - fewer)
  algebra.gcd_with_odd(q, p, b_zeros - fewer)
  algebra.gcd_commutes(p, shift_up(q, b_zeros - fewer))
}
