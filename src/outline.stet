// The two ends of a route. A library may have as many long cycles as it has shelves, so storing or
// showing each one whole would take room by the square.
const end_size = 10

// `omitted` is the number of nodes between `first` and `last`.
pub type Outline {
  pub readonly first: List<Size>,
  pub readonly omitted: Size,
  pub readonly last: List<Size>,
}
  claim @first.size + @last.size <= 2 * end_size

pub spec fn Outline.is_of(self, route: [Size]) -> Bool {
  @first.size + @omitted + @last.size == route.size
    and @first == route[..@first.size]
    and @last == route[route.size - @last.size..]
    and (@omitted == 0 or (@first.size == end_size and @last.size == end_size))
}

pub fn Outline.new(route: [Size]) -> Outline {
  claim result.is_of(route)

  if route.size <= 2 * end_size { return Outline { first: route, omitted: 0, last: [] } }
  Outline {
    first: route[..end_size],
    omitted: route.size - 2 * end_size,
    last: route[route.size - end_size..],
  }
}
