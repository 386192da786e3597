import /tests/samples { Texture, sample }

import ./windows

fn words_of(count: Size, seed: Int, texture: Texture = :dense) -> List<u64> {
  copy sample(64 * count, seed, texture).words()
}

fn trimmed(take packed: List<u64>) -> List<u64> {
  words.trim(edit packed)
  packed
}

test "every way of cutting a size into pieces gives the product" {
  for size in 16..=528 by 16 {
    a = words_of(size - 5, size)
    b = words_of(5, size + 1)
    found = Spectrum(a, size).times(Spectrum(b, size)).into_words()
    expect trimmed(found) == trimmed(windows.multiply(a, b))
  }
}

test "a transform can be undone" (size: u8, seed: u32, texture: Texture) {
  packed = words_of(size, seed, texture)
  expect trimmed(Spectrum(packed, size).into_words()) == packed
}

test "products may be too long for the size, if their sum isn't" (size: u8, seed: u32) {
  a = words_of(Int(size) + 4, seed)
  b = words_of(Int(size) + 4, Int(seed) + 1)
  var near = copy b
  words.add(edit near, b[..3])

  room = a.size + 3
  found =
    Spectrum(a, room).times(Spectrum(b, room)).plus(Spectrum(a, room).times(Spectrum(near, room)))
  expect trimmed(found.into_words()) == trimmed(windows.multiply(a, b[..3]))
}
