// How a polynomial's words follow from its value.

part of poly

internal proof fn size_follows_degree(poly: Poly) {
  claim 64 * (poly.words().size - 1) <= degree_of(poly.value()) < 64 * poly.words().size

  packed = poly.words()
  words.degree_from_top_word(packed, packed.size - 1)
}

proof fn has_one_form(a: Poly, b: Poly) {
  require a.value() == b.value()
  claim a == b

  size_follows_degree(a)
  size_follows_degree(b)
  prove every at in 0..a.words().size { a.words()[at] == b.words()[at] } by {
    algebra.word_from_value(a.words(), b.words(), at)
  }
}
