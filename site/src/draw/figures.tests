test "every figure stays inside its tile all through its stride" (species: Species, step: u8) {
  figure = Figure(species, F32(step) / 128 * pi)
  for shape in figure.body + figure.trim {
    half_back = (shape.tail - shape.head).normalize_or_zero().perpendicular() * (shape.width / 2)
    for corner in [shape.tail, shape.head + half_back, shape.head - half_back] {
      expect corner.max_abs_component() <= 1
    }
  }
}
