import ./helpers { walked }

expect encode(walked("PLR")) == "C-PLR"
expect decode("Gbm-R")?.here().chord().name() == "A major"
expect decode("C") == walked("")

test "a damaged link is refused" {
  expect decode(each("", "-", "H-PL", "C-PXL", "C-P-L", "c-plr", "C-P♭")) is none
}

test "a link has the same chords as its walk" (
  column: i8,
  floor: i8,
  quality: Quality,
  flips: List<Flip>,
) {
  sent = Walk.along(Triangle { root: Apartment { column, floor }, quality }, flips)
  received = decode(encode(sent)) else panic("the link wasn't read")
  expect received.triangles.map(it => it.chord()) == sent.triangles.map(it => it.chord())
}

test "a link holds the lengths and the tempo" {
  walk = decode("C-LP-402-120") else panic("the link wasn't read")
  expect walk.lengths == [:four, :passing, :two] and walk.tempo == 120
  expect walk.flips == walked("LP").flips and encode(walk) == "C-LP-402-120"
  expect decode("C--8-40").map(encode) == "C--8-40"
}

test "a link with no lengths or tempo has one beat for each frame, at 60" {
  expect decode("C-LP")?.lengths == [:one, :one, :one] and decode("C-LP")?.tempo == 60
  expect decode("C-LP-111-60").map(encode) == "C-LP"
}

test "a link is refused if its lengths or its tempo break the rules" {
  expect decode("C-LP-{each("011", "110", "131", "11", "1111", "", "1x1", "1♭")}-60") is none
  expect decode("C--0-60") is none
}

test "a link is refused if its tempo is out of range, missing or followed by more" {
  ending = each("-39", "-201", "-60.5", "-+60", "--60", "-", "", "-60-", "-{"9".repeat(30)}")
  expect decode("C-LP-402{ending}") is none
}

test "a link brings back any lengths and tempo" (frames: List<(Flip, Length)>, tempo: Tempo) {
  var sent = Walk.along(wall.c_major, frames.map(it => it.0))
  for step, frame in frames { sent.set_length(step, frame.1) }
  sent.set_tempo(tempo)
  expect decode(encode(sent)) == sent
}
