import ./way_home

test "the moods that speak of home are true" (sung: Chord, home: Chord) {
  expect mood(sung, home).starts_with("Home.") == (sung == home)
  expect mood(sung, home).starts_with("As far from home") == (way_home.distance(sung, home) == 5)
}
