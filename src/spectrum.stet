// Long products, by an additive Fourier transform (Cantor's, with the Frobenius trick).
//
// A polynomial's words are read as the coefficients of a polynomial in z = x^64, and that's
// evaluated at many points. So a long product becomes many products of 64 coefficients, the leaves.
// Those, and the steps that lead to them, all multiply through tables of four-bit windows.
//
// A size needn't be a power of two. It's cut into a piece for each of its bits, and the piece of
// 2^i words holds the remainder by si + 1 (see novel_basis.stet).

import ./butterflies
import ./novel_basis
import ./planes
import ./rows { Row }
import ./words

// The points come from GF(2^16), which has enough for this many words.
pub const max_size = novel_basis.max_size - 16

// A polynomial's remainder by a modulus that only depends on the size. So sums of products come out
// right whenever the final answer fits that size, even if the products themselves don't.
pub type Spectrum { leaves: List<Row> }

// `size` is the most words that the final answer can have.
pub fn Spectrum.new(packed: [u64], size: Size) -> Spectrum {
  require packed.size <= max_size, size <= max_size

  var novel = List<u64>()
  novel.reserve_exact(packed.size.round_up(16))
  novel.extend(packed)
  novel.grow_to(packed.size.round_up(16), 0)
  novel_basis.enter(edit novel)

  var leaves = List.filled(size.round_up(16) / 8, rows.zero())
  each_piece(leaves.size, (start, end) => planes.enter(edit leaves[start..end], novel))
  each_root(edit leaves, (edit node_rows, node, _) => butterflies.descend(edit node_rows, node))
  Spectrum { leaves }
}

// The spectrum of another polynomial, at the same size.
pub fn Spectrum.like(self, packed: [u64]) -> Spectrum { Spectrum(packed, 8 * @leaves.size) }

pub fn Spectrum.times(take self, other: Spectrum) -> Spectrum {
  each_root(edit @leaves, (edit node_rows, node, start) => {
    butterflies.multiply_leaves(edit node_rows, other.leaves[start..start + node_rows.size], node)
  })

  self
}

pub simd fn Spectrum.plus(take self, other: Spectrum) -> Spectrum {
  for i, row in other.leaves { @leaves[i] = rows.sum(@leaves[i], row) }
  self
}

// The words may have zeros at the top.
pub fn Spectrum.into_words(take self) -> List<u64> {
  each_root(edit @leaves, (edit node_rows, node, _) => butterflies.ascend(edit node_rows, node))

  var novel = List.filled(8 * @leaves.size, u64(0))
  each_piece(@leaves.size, (start, end) => {
    planes.leave(@leaves[start..end], edit novel[8 * start..8 * end])
  })

  join_pieces(edit novel)
  novel_basis.leave(edit novel)
  novel
}

fn first_piece(size: Size) -> Size {
  claim result <= size, size == 0 or size < 2 * result

  (1 << size.bit_width()) / 2
}

inline fn each_piece(size: Size, visit: fn(Size, Size)) {
  var start = 0
  while start < size {
    end = start + first_piece(size - start)
    visit(start, end)
    start = end
  }
}

// The two halves of a piece are nodes 16 and 18.
inline fn each_root(edit leaves: [Row], visit: fn(edit [Row], butterflies.Root, Size)) {
  each_piece(leaves.size, (start, end) => {
    middle = (start + end) / 2
    visit(edit leaves[start..middle], 16, start)
    visit(edit leaves[middle..end], 18, middle)
  })
}

// Turns the pieces' remainders into the polynomial's coefficients. The first piece has the sum of
// the low coefficients and those above the piece, and the other pieces tell the two apart.
fn join_pieces(edit novel: [u64]) {
  decreases novel.size

  first = first_piece(novel.size)
  rest = novel.size - first
  if rest == 0 { return }

  second = first_piece(rest)
  novel.edit_split(first, (low, high) => {
    words.add(edit high[rest - second..], low[rest..2 * second])
    join_pieces(edit high)
    words.add(edit high, low[..rest])
    words.add(edit low, high)
  })
}
