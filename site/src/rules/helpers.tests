import ./chord { Chord, Flip }
import ./walk { Walk }
import ./wall { Triangle, c_major }

// The walk that flips such as "PLR" make from C major.
pub fn walked(letters: Str) -> Walk {
  var flips = List<Flip>()
  for letter in letters.bytes {
    flips.push(match letter {
      'P' => :parallel
      'L' => :leading_tone
      else => :relative
    })
  }

  Walk.along(c_major, flips)
}

// This tries every list of flips, the shorter ones first, and shares nothing with way_home.stet.
pub fn shortest_ways(from: Triangle, home: Chord) -> List<Walk> {
  var tried: List<Walk> = [Walk(from)]
  while not tried.any(way => way.here().chord() == home) {
    tried = tried.flat_map(way => Flip.all.map(flip => Walk.along(from, way.flips + [flip])))
  }

  tried.filter(way => way.here().chord() == home)
}

pub data MidiNote { from: Int, key: Int, until: Int }

// The times are in beats, and the notes are in the order that they begin, from the lowest.
pub data MidiPiece { tempo: Int, beats: Int, notes: List<MidiNote> }

// This goes by the MIDI standard, and shares nothing with midi.stet.
pub fn read_midi(file: [u8]) -> MidiPiece {
  expect file.starts_with("MThd") and file.be32(4) == 6 and file.be16(8) == 0 and file.be16(10) == 1
  expect file[14..].starts_with("MTrk") and file.be32(18) == u32(file.size - 22)
  quarter = Int(file.be16(12) else panic("the header is short"))
  var at = 22, ticks = 0, tempo = 0, held = Map<Int, Int>(), notes = List<MidiNote>()
  loop {
    var wait = 0
    loop {
      wait = wait * 128 + Int(file[at] & 127)
      at += 1
      if file[at - 1] < 128 { break }
    }

    ticks += wait
    expect ticks % quarter == 0
    (beat, status, key, amount) = (ticks / quarter, file[at], Int(file[at + 1]), Int(file[at + 2]))
    at += 3
    match (status, key) {
      (0x90, _) => {
        expect not held.has(key) and 0 < amount < 128
        held[key] = beat
      }
      (0x80, _) => {
        from = held.swap_remove(key) else panic("a silent note was ended")
        notes.push(MidiNote { from, key, until: beat })
      }
      (0xff, 0x2f) => break
      (0xff, 0x51) => {
        expect amount == 3 and beat == 0
        microseconds = Int(file[at]) * 65536 + Int(file[at + 1]) * 256 + Int(file[at + 2])
        tempo = (60_000_000 + microseconds / 2) / microseconds
        at += amount
      }
      (0xff, _) => at += amount
      else => panic("that isn't an event")
    }
  }

  expect at == file.size and held.is_empty()
  MidiPiece { tempo, beats: ticks / quarter, notes: notes.sorted_by(it => (it.from, it.key)) }
}

// Such as "120 for 6: 55 0-4, 64 0-6".
pub fn MidiPiece.summary(self) -> Text {
  "{@tempo} for {@beats}: {@notes.map(it => "{it.key} {it.from}-{it.until}").join(", ")}"
}
