// Which windows are lit.
import ./note { Note }
import ./wall { Apartment, Triangle }

pub type Light = dark | glowing | singing

// `knocked` is the note of a window that has just been knocked on.
pub fn light_in(apartment: Apartment, lit: Triangle?, knocked: Note?) -> Light {
  claim (result == :singing) == (lit is some(triangle) and triangle.corners().has(apartment))
  claim (result != :dark) == is_heard(apartment.note(), lit, knocked)

  if lit is some(triangle) {
    if triangle.corners().has(apartment) { return :singing }
    if triangle.chord().has(apartment.note()) { return :glowing }
  }

  if knocked == apartment.note() { :glowing } else { :dark }
}

spec fn is_heard(sung: Note, lit: Triangle?, knocked: Note?) -> Bool {
  knocked == sung or (lit is some(triangle) and triangle.chord().notes().has(sung))
}

pub proof fn namesakes_glow_together(a: Apartment, b: Apartment, lit: Triangle?, knocked: Note?) {
  require a.note() == b.note()
  claim if light_in(a, lit, knocked) returns in_a and light_in(b, lit, knocked) returns in_b {
    (in_a == :dark) == (in_b == :dark)
  }
}
