import ../rules/chord { Quality }
import ../rules/helpers { shortest_ways }
import ../rules/wall { Apartment, Triangle }

const upright_phone = Stage { width: 390, above: 46, room: 328, below: 99 }
const sideways_phone = Stage { width: 472, above: 35, room: 183, below: 70 }

expect upright_phone.bounds() == :tall and sideways_phone.bounds() == :flat
expect Stage { width: 3072, above: 58, room: 1006, below: 123 }.bounds() == :tall

// The room's height sets the scale on a phone, and the width does on an upright tablet.
expect upright_phone.reach() == Point { x: 488, y: 658 }
expect sideways_phone.reach() == Point { x: 890, y: 609 }
expect Stage { width: 480, above: 60, room: 900, below: 120 }.reach() == Point { x: 360, y: 855 }

// Four columns of three floors have every note once.
fn each_chord() -> Triangle {
  root = Apartment { column: each(-1..3), floor: each(-1..2) }
  Triangle { root, quality: each(Quality.major, Quality.minor) }
}

test "for any chord and home, either bounds have the singers, their namesakes and any way home" {
  (bounds, home, lit) = (each(Bounds.tall, Bounds.flat), each_chord(), each_chord())
  light = geometry.center_of(lit)

  // No window or house reaches more than 29 to a side, and they reach 43 and 27 up and down.
  shown = geometry.apartments_around(light, geometry.Extent.covering(bounds.reach))
    .filter(window => {
      place = geometry.place_of(window)
      (place.x - light.x).abs() + 29 <= bounds.reach.x
        and (place.y - light.y).abs() + 43 <= bounds.reach.y
    })

  for singer in lit.corners() {
    expect shown.has(singer) and shown.any(it => it != singer and it.note() == singer.note())
  }

  for step in shortest_ways(lit, home.chord()).flat_map(way => way.triangles) {
    sign = geometry.center_of(step)
    expect (sign.x - light.x).abs() + 29 <= bounds.reach.x
    expect (sign.y - light.y).abs() + 27 <= bounds.reach.y
  }
}
