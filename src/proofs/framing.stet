// Why the framed setting loses no point, and no stop.
part of framing

// A focus that keeps the points that another shows has the same ones, or more.
proof fn keeping_points_loses_none(film: Film, sights: [Sight]) {
  claim every first: Length {
    every second: Length {
      if shows_all(film, second, shown_at(film, first, sights)) {
        identical(shown_at(film, first, sights), shown_at(film, second, sights))
          or shown_at(film, first, sights).size < shown_at(film, second, sights).size
      }
    }
  }
}

proof fn all_are_shown(film: Film, focus: Length, sights: [Sight]) {
  require shows_all(film, focus, sights)

  claim identical(shown_at(film, focus, sights), sights)
}

proof fn keeping_is_transitive(film: Film, sights: [Sight], first: Length) {
  claim every second: Length {
    every third: Length {
      if shows_all(film, second, shown_at(film, first, sights))
          and shows_all(film, third, shown_at(film, second, sights)) {
        shows_all(film, third, shown_at(film, first, sights))
      }
    }
  }
}
