// The timing of a pour. Time is counted in beats, and one pip lands on each beat.
import json { Json }
import ./pour { Pour }

// The first pip's fall counts the player in.
pub const beats_to_fall = 3

// There's nothing left to time on the sixth face, so the rest of the pips rush out.
const rush_per_second = 12.0

pub table Pace | title: Str | first_rate: F64 | rate_per_die: F64 {
  gentle       | "Gentle"   | 1.25            | 0.0
  steady       | "Steady"   | 2.0             | 0.2
  brisk        | "Brisk"    | 3.2             | 0.3
}

Pace is Json

pub fn Pace.pips_per_second(self, circle_size: Int) -> F64 {
  @first_rate + @rate_per_die * F64(circle_size - 3)
}

pub type Stream { pub readonly pour: Pour, pub readonly beats: F64, pips_per_second: F64 }

pub fn Stream.new(pips_per_second: F64) -> Stream {
  Stream { pour: Pour(), beats: 0.0, pips_per_second }
}

pub fn Stream.turn(edit self) { @pour.turn() }

pub fn Stream.advance(edit self, seconds: F64) {
  // Time never turns the die, and only adds pips to the face that's up.
  claim @pour.face_up == old @pour.face_up and @pour.pips_left <= old @pour.pips_left
  claim every face, pips in old @pour.faces { face == @pour.face_up or @pour.faces[face] == pips }

  @beats += seconds * (if @pour.can_turn() { @pips_per_second } else { rush_per_second })
  while @pour.pips_left > 0 and @beats >= F64(@pour.pips_landed() + beats_to_fall) {
    @pour.land_pip()
  }
}
