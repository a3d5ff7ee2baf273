import ./helpers { walked }

expect encode(walked("PLR")) == "C-PLR"
expect decode("Gbm-R")?.here().chord().name() == "A major"
expect decode("C") == walked("")

test "a damaged link is refused" {
  expect decode(each("", "-", "H-PL", "C-PXL", "C-P-L", "c-plr", "C-P♭")) is none
}

test "a link has the same chords as its walk" (
  column: i8,
  floor: i8,
  quality: Quality,
  flips: List<Flip>,
) {
  sent = Walk.along(Triangle { root: Apartment { column, floor }, quality }, flips)
  received = decode(encode(sent)) else panic("the link wasn't read")
  expect received.triangles.map(it => it.chord()) == sent.triangles.map(it => it.chord())
}
