// Systems of linear equations on bits, solved 64 unknowns at a time by the method of the Four
// Russians, which adds equations through window tables.

import random
import cpu/simd512

import ./rows { Row, sum }
import ./windows

// Each equation says that the unknowns whose bits are set add up to zero. A panel has 512 unknowns,
// with a row for each equation. Bits past the last unknown don't count.
pub data System { panels: List<List<Row>>, unknown_count: Size }

// A system in which each equation has a pivot: an unknown that it gives in terms of later ones.
pub type Solved { system: System, groups: List<Group> }

// The pivots among 64 unknowns. Their equations are in order, from number `first` on.
data Group { pivots: u64, first: Size }

// What eliminates 64 unknowns. It's found from their own panel, and then repeated on the others.
data Step {
  pivots: u64,
  // The equations that are moved to the end of those that are left, where the last is number 0.
  chosen: List<Size>,
  // For each pivot's bit, the chosen equations whose sum has no other pivot.
  sources: [u64; 64],
  // For each equation that's left after that, the pivots that it has.
  picks: List<u64>,
}

pub fn System.solved(take self) -> Solved {
  var groups = List<Group>(), left = @panels[0].size
  for at in 0..@panels.size {
    var steps = List<Step>()
    for lane in 0..min(8, @unknown_count.ceil_div(64) - 8 * at) {
      step = choose(@panels[at][..left], lane, @unknowns_in(8 * at + lane))
      step.apply(edit @panels[at])
      left = step.picks.size
      groups.push(Group { pivots: step.pivots, first: left })
      steps.push(step)
    }

    // A panel stays in a core's cache through all eight steps.
    for edit panel in @panels[at + 1..] {
      for step in steps { step.apply(edit panel) }
    }
  }

  Solved { system: self, groups }
}

fn System.unknowns_in(self, word: Size) -> u64 {
  u64.max_value() >> max(0, 64 * word + 64 - @unknown_count)
}

// Chooses equations whose values in this lane are independent, and span the others'.
simd fn choose(panel: [Row], lane: Size, unknowns: u64) -> Step {
  require lane < 8

  simd512.enable()
  var picks = panel.map(row => row[lane] & unknowns), chosen = List<Size>()
  var pivots: u64 = 0, basis = [u64(0); 64], sources = [u64(0); 64]
  for at in reverse 0..panel.size {
    if pivots == unknowns { break }

    value = picks[at]
    var rest = value, source = u64(1) << chosen.size
    for bit in 0..64 {
      is_picked = (value & single_bits[bit]) != 0
      rest ^= if is_picked { basis[bit] } else { 0 }
      source ^= if is_picked { sources[bit] } else { 0 }
    }

    if rest == 0 { continue }

    pivot = rest & (0 -% rest)
    for bit in 0..64 {
      is_changed = ((basis[bit] | single_bits[bit]) & pivot) != 0
      basis[bit] ^= if is_changed { rest } else { 0 }
      sources[bit] ^= if is_changed { source } else { 0 }
    }

    pivots |= pivot
    chosen.push(at)
    picks.swap_remove(at)
  }

  Step { pivots, chosen, sources, picks }
}

const single_bits: [u64; 64] = rows.array_of(bit => u64(1) << bit)

simd fn Step.apply(self, edit panel: [Row]) {
  simd512.enable()
  left = @picks.size
  var chosen = [rows.zero(); 64], reduced = [rows.zero(); 64]
  for i, at in @chosen {
    chosen[i] = panel[at]
    panel[at] = panel[left + @chosen.size - 1 - i]
  }

  add_picked(edit reduced, @sources, chosen)
  add_picked(edit panel[..left], @picks, reduced)

  var at = left
  for bit in 0..64 {
    if ((@pivots >> bit) & 1) == 1 {
      panel[at] = reduced[bit]
      at += 1
    }
  }
}

// Adds to each target the sources that the bits of its word pick.
simd fn add_picked(edit targets: [Row], picks: [u64], sources: [Row]) {
  require picks.size == targets.size, sources.size == 64

  simd512.enable()

  // The tables are in words, so that a byte with a window in its high half is an offset in one.
  var tables = [u64(0); 8 * 256 + 16]
  for window in 0..16 {
    sums = windows.sums_of(
      sources[4 * window],
      sources[4 * window + 1],
      sources[4 * window + 2],
      sources[4 * window + 3],
    )
    for entry in 0..16 {
      rows.store(edit tables, 128 * (window & 14) + 16 * entry + 8 * (window % 2), sums[entry])
    }
  }

  for i, edit target in targets {
    var total = target
    for window in 0..16 {
      offset = Int(picks[i].rotate_right((4 * window + 60) % 64) & 0xf0)
      total = sum(total, rows.load(tables, 128 * (window & 14) + 8 * (window % 2) + offset))
    }

    target = total
  }
}

// How many of the unknowns can be chosen freely.
pub fn Solved.freedom(self) -> Int {
  @system.unknown_count - @groups.sum(group => group.pivots.count_ones())
}

// Every solution is as likely as any other.
pub simd fn Solved.random_solution(self, edit rng: random.Rng) -> List<u64> {
  simd512.enable()
  panels = @system.panels
  var values = List.filled(8 * panels.size, u64(0))
  for word, group in reverse @groups {
    values[word] = rng.next() & @system.unknowns_in(word) & ~group.pivots
    var pivots = group.pivots, found: u64 = 0, at = group.first
    while pivots != 0 {
      var terms = rows.zero()
      for i in word / 8..panels.size {
        terms = sum(terms, rows.masked(panels[i][at], rows.load(values, 8 * i)))
      }

      found |= u64(rows.sum_of_lanes(terms).count_ones() % 2) << pivots.trailing_zeros()
      pivots &= pivots - 1
      at += 1
    }

    values[word] |= found
  }

  values
}
