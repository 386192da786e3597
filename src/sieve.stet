// Says whether a modulus has a short factor, without finding the factor.

import ./modulus { Modulus }
import ./poly { Poly }

// Tries a block of degrees at a time, as Brent and Zimmermann do. The product of x^(2^i) + x over a
// block is a sum of shifted `sums`, which are symmetric in the x^(2^i), so squaring those moves on
// to the next block. That trades products for squares.
pub type Sieve { sums: List<Poly>, pub readonly passed: Size }

pub type BlockSize = Int where 1 <= it <= 16

pub fn Sieve.new(block: BlockSize) -> Sieve {
  var sums = List.filled(block, Poly.zero())
  for picks in 1..1 << block {
    sums[picks.count_ones() - 1].add_shifted(Poly.one(), 2 * picks)
  }

  Sieve { sums, passed: 0 }
}

// The highest degree in the next block.
pub fn Sieve.next_end(self) -> Int { @passed + @sums.size }

// The highest degree in the block that has this one.
pub fn Sieve.end_of_block(self, degree: Size) -> Size { degree.round_up(@sums.size) }

// Passes each block that ends by `limit`, without looking for a factor.
pub fn Sieve.skip_to(edit self, ring: Modulus, limit: Size) {
  while @next_end() <= limit { @skip_block(ring) }
}

fn Sieve.skip_block(edit self, ring: Modulus) {
  block = @sums.size
  for edit sum in @sums {
    sum = ring.square_repeatedly(replace(edit sum, Poly.zero()), block)
  }

  @passed += block
}

// Passes each block that ends by `limit`, and says whether the modulus has a factor whose degree
// divides one in those blocks.
pub fn Sieve.finds_factor(edit self, ring: Modulus, limit: Size) -> Bool {
  block = @sums.size
  var suspects = Poly.one()
  while @next_end() <= limit {
    var probe = Poly.from_exponents([block])
    for i, sum in @sums { probe.add_shifted(sum, block - 1 - i) }
    suspects = ring.multiply(suspects, ring.reduce(probe))
    @skip_block(ring)
  }

  not ring.poly.gcd(suspects).is_one()
}
