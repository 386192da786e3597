// The sizes up to which the claims hold, and which README.md gives. Products by window tables are
// proved and the Fourier transform isn't, so they all follow from the first two.
//
// Only claims and proofs may use these, and none of them may be defined by a threshold that the
// code runs by, such as `product.is_short` or `barrett.min_transform_bits`. That way, tuning a
// threshold too far fails a proof, and can't quietly change what's proved.

// A product needs no transform if its shorter factor has up to this many words, or if the two have
// up to this many between them.
pub const shorter_factor_words = 15
pub const both_factors_words = 48

// So it's proved if its shorter factor has up to 960 bits, or its longer one has up to 1,536.
pub const shorter_factor_bits = 64 * shorter_factor_words
pub const longer_factor_bits = 64 * (both_factors_words / 2)

// A product of up to 1,920 bits has a factor of up to 960, however it's split.
pub const product_bits = 2 * shorter_factor_bits

// Barrett's method finds a quotient in blocks, and each of its products has a factor that's no
// longer than a block. So a block, or a whole quotient, can have 960 bits.
pub const block_bits = shorter_factor_bits

// A long division's blocks are half as long as its divisor, which can therefore have 1,920 bits.
pub const divisor_bits = 2 * block_bits

// A modulus has blocks as long as its remainders, so its degree can be 960. Any product of those
// remainders is proved too.
pub const modulus_degree = block_bits

// Euclid's algorithm forms no product and uses no divisor that's longer than its inputs, so they
// can have 1,920 bits.
pub const gcd_bits = min(product_bits, divisor_bits)
