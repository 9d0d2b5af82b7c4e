// Shows that a pass which is good for a section is good for every section inside that one.

part of tariff

internal proof fn includes_is_transitive(outer: Section, middle: Section, inner: Section) {
  claim if outer.includes(middle) and middle.includes(inner) { outer.includes(inner) }

  // Each of the shorter two may run either way.
  stretch_of_stretch(outer.stops, middle.stops, inner.stops)
  stretch_of_stretch(outer.stops, middle.stops, inner.stops.reversed())
  stretch_of_stretch(outer.stops, middle.stops.reversed(), inner.stops)
  stretch_of_stretch(outer.stops, middle.stops.reversed(), inner.stops.reversed())
  stretch_backward(middle.stops, inner.stops)
  stretch_backward(middle.stops, inner.stops.reversed())
}

proof fn stretch_of_stretch(outer: [Text], middle: [Text], inner: [Text]) {
  claim if is_stretch_of(middle, outer) and is_stretch_of(inner, middle) {
    is_stretch_of(inner, outer)
  }

  prove every a in 0..=outer.size - middle.size {
    every b in 0..=middle.size - inner.size {
      if outer[a..a + middle.size] == middle and middle[b..b + inner.size] == inner {
        outer[a + b..a + b + inner.size] == inner and is_stretch_of(inner, outer)
      }
    }
  }
}

proof fn stretch_backward(outer: [Text], inner: [Text]) {
  claim if is_stretch_of(inner, outer) { is_stretch_of(inner.reversed(), outer.reversed()) }

  prove every first in 0..=outer.size - inner.size {
    if outer[first..first + inner.size] == inner {
      outer.reversed()[outer.size - inner.size - first..outer.size - first] == inner.reversed()
        and is_stretch_of(inner.reversed(), outer.reversed())
    }
  }
}
