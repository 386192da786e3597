// The levels of a transform that come after its planes.
//
// A node of 2^i coefficients holds a remainder by si + point(node). Nodes 2 * node and
// 2 * node + 1 hold the remainders by that modulus's two factors. Up to node 255, a coefficient is
// a row of bytes. The two children of a node from 128 on are conjugates, so only the first is kept,
// with its low bytes in the first half of the rows and its high bytes in the second.

import ./leaves
import ./rows { Row, sum }
import ./tower { WideRow }

type Direction = down | up

// The nodes that the planes lead to.
pub type Root = Int where it == 16 or it == 18

// The nodes from here to 255 are the last whose points are bytes.
const first_branch = 128

// Goes from a node down to its leaves.
pub simd fn descend(edit node_rows: [Row], node: Root) {
  (narrow, wide) = level_counts(node_rows.size, node)
  for level in 0..narrow { cross_all(edit node_rows, node, level, :down) }
  if wide < 0 { return }

  each_branch(edit node_rows, node, narrow, (edit low, edit high, root) => {
    widen(edit low, high, root)
    for level in 0..wide { cross_all_wide(edit low, edit high, root, level, :down) }
  })
}

// Undoes `descend`.
pub simd fn ascend(edit node_rows: [Row], node: Root) {
  (narrow, wide) = level_counts(node_rows.size, node)
  if wide >= 0 {
    each_branch(edit node_rows, node, narrow, (edit low, edit high, root) => {
      for level in reverse 0..wide { cross_all_wide(edit low, edit high, root, level, :up) }
      widen(edit low, high, root)
    })
  }

  for level in reverse 0..narrow { cross_all(edit node_rows, node, level, :up) }
}

// Multiplies each of a node's leaves by the same leaf of `factor`.
pub simd fn multiply_leaves(edit node_rows: [Row], factor: [Row], node: Root) {
  require factor.size == node_rows.size

  (narrow, wide) = level_counts(node_rows.size, node)
  if wide < 0 {
    for i in 0..factor.size {
      node_rows[i] = leaves.product(factor[i], node_rows[i], tower.point((node << narrow) + i).low)
    }

    return
  }

  count = 1 << wide
  for start in 0..factor.size by 2 * count {
    for i in start..start + count {
      product = leaves.wide_product(
        WideRow { low: factor[i], high: factor[i + count] },
        WideRow { low: node_rows[i], high: node_rows[i + count] },
        tower.point(node * factor.size + i),
      )

      node_rows[i] = product.low
      node_rows[i + count] = product.high
    }
  }
}

// How many levels below a node have bytes for their points, and how many have `Wide`s. The second
// is -1 if even the leaves are bytes.
inline fn level_counts(row_count: Size, node: Root) -> (Int, Int) {
  levels = row_count.trailing_zeros()
  narrow = min(levels, first_branch.bit_width() - node.bit_width())
  (narrow, levels - narrow - 1)
}

inline fn each_branch(
  edit node_rows: [Row],
  node: Int,
  depth: Int,
  visit: fn(edit [Row], edit [Row], Int),
) {
  size = node_rows.size >> depth
  for i in 0..1 << depth {
    node_rows.chunk(i, size).edit_split(size / 2, (low, high) => {
      visit(edit low, edit high, 2 * ((node << depth) + i))
    })
  }
}

inline fn cross_all(edit node_rows: [Row], node: Int, level: Int, direction: Direction) {
  size = node_rows.size >> level
  for i in 0..1 << level {
    cross(edit node_rows.chunk(i, size), (node << level) + i, direction)
  }
}

inline fn cross(edit node_rows: [Row], node: Int, direction: Direction) {
  twiddle = tower.point(2 * node).low
  half = node_rows.size / 2
  for i in 0..half {
    var low = node_rows[i], high = node_rows[half + i]
    if direction is :up { high = sum(high, low) }
    low = sum(low, tower.scaled(high, twiddle))
    if direction is :down { high = sum(high, low) }
    node_rows[i] = low
    node_rows[half + i] = high
  }
}

// The high byte of the root's point is 1, so `high` already holds the high bytes.
inline fn widen(edit low: [Row], high: [Row], root: Int) {
  twiddle = tower.point(root).low
  for i in 0..low.size { low[i] = sum(low[i], tower.scaled(high[i], twiddle)) }
}

inline fn cross_all_wide(
  edit low: [Row],
  edit high: [Row],
  root: Int,
  level: Int,
  direction: Direction,
) {
  require low.size == high.size

  half = low.size >> (level + 1)
  var child = root << (level + 1)
  for start in 0..low.size by 2 * half {
    twiddle = tower.point(child)
    child += 2
    for i in start..start + half {
      var first = WideRow { low: low[i], high: high[i] }
      var second = WideRow { low: low[i + half], high: high[i + half] }
      if direction is :up { second = second.plus(first) }
      first = first.plus(second.scaled(twiddle))
      if direction is :down { second = second.plus(first) }
      low[i] = first.low
      high[i] = first.high
      low[i + half] = second.low
      high[i + half] = second.high
    }
  }
}
