// Changes a polynomial in z, whose coefficients are words, to the "novel basis" of Lin, Chung and
// Han, and back.
//
// Let s0 = z, and let each next s be s^2 + s. In that basis, word j is the coefficient of the
// product of the s that the bits of j pick. If i is a power of two, si is just z^(2^i) + z. So the
// change is a series of passes, which each divide blocks of 2 * half words by z^half + z^tap.

import cpu/simd512

import ./rows { Row }

data Pass { half: Size, tap: Size }

// The longest polynomial has this many words.
pub const max_size = 1 << 16

// The passes for `bits` bits of a word's index, from bit `lowest` up.
fn passes_for(bits: Size, lowest: Size) -> List<Pass> {
  require lowest + bits <= 16
  decreases bits

  if bits <= 1 { return [] }
  inner = bits / 2
  var passes = List<Pass>()
  for bit in reverse lowest + inner..lowest + bits {
    passes.push(Pass { half: 1 << bit, tap: 1 << (bit - inner) })
  }

  passes + passes_for(inner, lowest + inner) + passes_for(inner, lowest)
}

// The other passes stay within 256 words, and are written out with their sizes known.
const long_passes: List<Pass> = passes_for(16, 0).filter(pass => pass.half >= 256)

pub simd fn enter(edit words: [u64]) {
  require words.size % 16 == 0, words.size <= max_size

  simd512.enable()
  for pass in long_passes {
    for start in 0..words.size - pass.half by 2 * pass.half {
      edit block = words[start..].first_items(2 * pass.half)
      fold_top(edit block, pass)
      fold_rest(edit block, pass)
    }
  }

  edit_pages(edit words, (edit page) => {
    fold_page<128, 8>(edit page)
    fold_page<64, 4>(edit page)
    fold_page<32, 2>(edit page)
    fold_page<16, 1>(edit page)
    fold_page<128, 32>(edit page)
    fold_page<64, 16>(edit page)
    fold_page<128, 64>(edit page)
    fold_page<32, 16>(edit page)
  })

  edit_groups(edit words, (edit group) => {
    fold_group<8, 2>(edit group)
    fold_group<4, 1>(edit group)
    fold_group<8, 4>(edit group)
    fold_group<2, 1>(edit group)
  })
}

pub simd fn leave(edit words: [u64]) {
  require words.size % 16 == 0, words.size <= max_size

  simd512.enable()
  edit_groups(edit words, (edit group) => {
    unfold_group<2, 1>(edit group)
    unfold_group<8, 4>(edit group)
    unfold_group<4, 1>(edit group)
    unfold_group<8, 2>(edit group)
  })

  edit_pages(edit words, (edit page) => {
    unfold_page<32, 16>(edit page)
    unfold_page<128, 64>(edit page)
    unfold_page<64, 16>(edit page)
    unfold_page<128, 32>(edit page)
    unfold_page<16, 1>(edit page)
    unfold_page<32, 2>(edit page)
    unfold_page<64, 4>(edit page)
    unfold_page<128, 8>(edit page)
  })

  for pass in reverse long_passes {
    for start in 0..words.size - pass.half by 2 * pass.half {
      edit block = words[start..].first_items(2 * pass.half)
      fold_rest(edit block, pass)
      fold_top(edit block, pass)
    }
  }
}

// Adds the block's top `tap` words to the bottom of its upper half.
inline fn fold_top(edit block: [u64], pass: Pass) {
  if pass.tap >= 8 {
    for at in 2 * pass.half - pass.tap..block.size by 8 {
      rows.add_to(edit block, at - pass.half + pass.tap, rows.load(block, at))
    }
  } else if block.size == 2 * pass.half {
    top = rows.load(block, block.size - 8)
    rows.add_to(edit block, pass.half, rows.slide_up(rows.zero(), top, pass.tap))
  }
}

// Adds the rest of the upper half to the lower half, `tap` words up.
inline fn fold_rest(edit block: [u64], pass: Pass) {
  if pass.tap >= 8 {
    for at in pass.half..min(block.size, 2 * pass.half - pass.tap) by 8 {
      rows.add_to(edit block, at - pass.half + pass.tap, rows.load(block, at))
    }
  } else {
    var below = rows.zero()
    for at in pass.half..block.size by 8 {
      row = rows.load(block, at)
      rows.add_to(edit block, at - pass.half, rows.slide_up(row, below, pass.tap))
      below = row
    }

    if block.size < 2 * pass.half {
      rows.add_to(edit block, block.size - pass.half, rows.slide_up(rows.zero(), below, pass.tap))
    }
  }
}

type Page = [Row; 32]

// A page that's cut short is filled with zeros, which no pass changes.
inline fn edit_pages(edit words: [u64], change: fn(edit Page)) {
  for start in 0..words.size by 256 {
    edit stored = words[start..]
    var page = [rows.zero(); 32]
    for i in 0..32 {
      if 8 * i + 8 <= stored.size { page[i] = rows.load(stored, 8 * i) }
    }

    change(edit page)
    for i in 0..32 {
      if 8 * i + 8 <= stored.size { rows.store(edit stored, 8 * i, page[i]) }
    }
  }
}

inline fn fold_page<half, tap>(edit page: Page) {
  fold_page_tops<half, tap>(edit page)
  fold_page_rests<half, tap>(edit page)
}

inline fn unfold_page<half, tap>(edit page: Page) {
  fold_page_rests<half, tap>(edit page)
  fold_page_tops<half, tap>(edit page)
}

// These two are `fold_top` and `fold_rest` for each block of a page.
inline fn fold_page_tops<half, tap>(edit page: Page) {
  for i in 0..32 {
    place = 8 * i % (2 * half)
    if tap >= 8 and half <= place < half + tap {
      page[i] = rows.sum(page[i], page[i + (half - tap) / 8])
    } else if tap < 8 and place == half {
      page[i] = rows.sum(page[i], rows.lanes_up(rows.zero(), page[i + half / 8 - 1], tap % 8))
    }
  }
}

inline fn fold_page_rests<half, tap>(edit page: Page) {
  for i in 0..32 {
    place = 8 * i % (2 * half)
    if tap >= 8 and tap <= place < half {
      page[i] = rows.sum(page[i], page[i + (half - tap) / 8])
    } else if tap < 8 and place < half {
      below = if place == 0 { rows.zero() } else { page[i + half / 8 - 1] }
      page[i] = rows.sum(page[i], rows.lanes_up(page[i + half / 8], below, tap % 8))
    }
  }
}

type Group = [u64; 16]

inline fn edit_groups(edit words: [u64], change: fn(edit Group)) {
  for at in 0..words.size by 16 {
    edit stored = words[at..at + 16]
    var group = [u64(0); 16]
    for i in 0..16 { group[i] = stored[i] }
    change(edit group)
    for i in 0..16 { stored[i] = group[i] }
  }
}

inline fn fold_group<half, tap>(edit group: Group) {
  add_from_above<half, tap>(edit group, half, half + tap)
  add_from_above<half, tap>(edit group, tap, half)
}

inline fn unfold_group<half, tap>(edit group: Group) {
  add_from_above<half, tap>(edit group, tap, half + tap)
}

// Adds to words `start..end` of each block the words that are `half - tap` above them.
inline fn add_from_above<half, tap>(edit group: Group, start: Int, end: Int) {
  var moved = [u64(0); 16]
  for i in 0..16 {
    moved[i] = if start <= i % (2 * half) < end { group[i + half - tap] } else { 0 }
  }

  for i in 0..16 { group[i] ^= moved[i] }
}
