// The passes of `Folder.remainder` for a product that's in registers, with no allocation.
//
// Each is given the product's `excess`, which is its quotient by x^degree, and returns what
// `excess` times x^degree comes to. Bits from x^degree up are left for the caller to clear.
//
// The invariants are those of the loops in fold.stet, and show which step of it each loop is.

part of fold

internal inline fn Folder.fold_word(self, excess: u64) -> u64 {
  proved require @degree <= 64, degree_of(excess) < @degree
  claim low_part(result, @degree) == remainder_of(shift_up(excess, @degree), @value())

  var quotient = excess, scale = 1
  while @gaps.first() is some(smallest) and smallest * scale < @degree {
    invariant after_pass(quotient, @gaps, 1) == after_pass(excess, @gaps, scale)
    invariant degree_of(quotient) < @degree
    decreases 2 * @degree + 1 - scale

    proof next_pass(excess, quotient, @gaps, scale)
    quotient = @pass_on_word(quotient, scale)
    scale *= 2
  }

  var change: u64 = 0
  for i, gap in @gaps {
    invariant low_part(change, @degree) == low_part(raised(quotient, @gaps, @degree, i), @degree)

    proof {
      algebra.shifts_of_word(quotient, @degree - gap)
      algebra.xor_is_plus(change, quotient <<% (@degree - gap))
      one_more_raised(self, quotient, i, change, 64)
    }

    change ^= quotient <<% (@degree - gap)
  }

  proof excess_is_folded(self, excess, quotient, scale)
  change
}

inline fn Folder.pass_on_word(self, before: u64, scale: Size) -> u64 {
  proved require @degree <= 64, degree_of(before) < @degree
  claim result == after_pass(before, @gaps, scale), degree_of(result) < @degree

  var quotient = before
  for i, gap in @gaps {
    invariant quotient == plus(before, dropped(before, @gaps, scale, i))
    invariant degree_of(quotient) < @degree

    if gap * scale >= @degree {
      proof far_gaps(before, @gaps, scale, i, @gaps.size)
      break
    }

    proof {
      algebra.shifts_of_word(before, gap * scale)
      algebra.xor_is_plus(quotient, before >> (gap * scale))
      one_more_dropped(self, before, scale, i, quotient)
    }

    quotient ^= before >> (gap * scale)
  }

  quotient
}

// Room for a value with zeros on each side, so that a load from any word shifts it up or down.
type Margins = [u64; 48]

const margin_bits = 1024

internal inline fn Folder.fold_value<width>(self, excess: Value) -> Value {
  proved require @degree <= 64 * width, degree_of(number(excess)) < @degree
  claim low_part(number(result), @degree)
    == remainder_of(shift_up(number(excess), @degree), @value())

  spec top = number(excess)
  var quotient = excess, scale = 1, margins: Margins = [0; 48]
  while @gaps.first() is some(smallest) and smallest * scale < @degree {
    invariant after_pass(number(quotient), @gaps, 1) == after_pass(top, @gaps, scale)
    invariant degree_of(number(quotient)) < @degree, are_clear(margins, width)
    decreases 2 * @degree + 1 - scale

    proof next_pass(top, number(quotient), @gaps, scale)
    put_between<width>(edit margins, quotient)
    quotient = pass_on_value<width>(self, quotient, margins, scale)
    scale *= 2
  }

  put_between<width>(edit margins, quotient)
  proof excess_is_folded(self, top, number(quotient), scale)
  lower_terms<width>(self, margins, proof_only(quotient))
}

inline fn put_between<width>(edit margins: Margins, value: Value) {
  proved require are_clear(margins, width), degree_of(number(value)) < 64 * width
  claim are_clear(margins, width), value_of(margins) == shift_up(number(value), margin_bits)

  rows.store(edit margins, 16, value[0])
  if width > 8 { rows.store(edit margins, 24, value[1]) }
  proof {
    algebra.zero_words_from(flat(value), width)
    between_margins(margins, flat(value))
  }
}

inline fn pass_on_value<width>(
  folder: Folder,
  before: Value,
  margins: Margins,
  scale: Size,
) -> Value {
  spec start = number(before)
  proved require folder.degree <= 64 * width, degree_of(start) < folder.degree
  proved require value_of(margins) == shift_up(start, margin_bits)
  claim number(result) == after_pass(start, folder.gaps, scale),
    degree_of(number(result)) < folder.degree

  var quotient = before
  for i, gap in folder.gaps {
    invariant number(quotient) == plus(start, dropped(start, folder.gaps, scale, i))
    invariant degree_of(number(quotient)) < folder.degree

    if gap * scale >= folder.degree {
      proof far_gaps(start, folder.gaps, scale, i, folder.gaps.size)
      break
    }

    proof {
      down_from_margins(start, gap * scale, bits_in_use(width))
      one_more_dropped(folder, start, scale, i, number(quotient))
    }

    quotient = with_bits_from<width>(quotient, margins, margin_bits + gap * scale)
  }

  quotient
}

inline fn lower_terms<width>(
  folder: Folder,
  margins: Margins,
  quotient: ProofOnly<Value>,
) -> Value {
  spec q = number(quotient)
  spec degree = folder.degree
  proved require degree <= 64 * width, value_of(margins) == shift_up(q, margin_bits)
  claim low_part(number(result), degree)
    == low_part(raised(q, folder.gaps, degree, folder.gaps.size), degree)

  var change = [rows.zero(); 2]
  proof algebra.same_words(flat(change), [])
  for i, gap in folder.gaps {
    invariant low_part(number(change), degree)
      == low_part(raised(q, folder.gaps, degree, i), degree)
    invariant degree_of(number(change)) < bits_in_use(width)

    proof {
      up_from_margins(q, degree - gap)
      one_more_raised(folder, q, i, number(change), bits_in_use(width))
    }

    change = with_bits_from<width>(change, margins, margin_bits - (folder.degree - gap))
  }

  change
}

// Adds as many bits of `margins` as the rows hold, from this one on.
inline fn with_bits_from<width>(total: Value, margins: Margins, first: Size) -> Value {
  spec bits = bits_in_use(width)
  proved require first < margin_bits + 64 * width, degree_of(number(total)) < bits
  claim number(result) == plus(number(total), low_part(shift_down(value_of(margins), first), bits))
  claim degree_of(number(result)) < bits

  found = columns.filled_by<width>(i => rows.sum(total[i], row_from(margins, first, 8 * i)))
  proof added_from(total, margins, first, bits / 64, found)
  found
}

inline fn row_from(margins: Margins, first: Size, at: Size) -> rows.Row {
  proved require first / 64 + at + 9 <= 48
  claim every lane in 0..8 {
    result[lane] == words.word_shifted_down(margins, first, at + lane)
  }

  (low, high) = (rows.load(margins, first / 64 + at), rows.load(margins, first / 64 + at + 1))
  bits = first % 64
  rows.filled_by(lane => (low[lane] >> bits) | ((high[lane] <<% 1) <<% (63 - bits)))
}
