test "the proved sizes are the ones that README.md gives" {
  expect [shorter_factor_bits, block_bits, modulus_degree] == [960, 960, 960]
  expect longer_factor_bits == 1536
  expect [product_bits, divisor_bits, gcd_bits] == [1920, 1920, 1920]
}
