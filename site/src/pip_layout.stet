// Where the pips sit on a face, which runs from -1 to 1 each way.
import ./die { Pips }

// The pattern for each number of pips, as rows that are centered. An "o" is a pip.
const patterns: List<Text> = [
  "", "o", "..o/./o..", "..o/o/o..", "o.o/./o.o", "o.o/o/o.o", "o.o/o.o/o.o", "o.o/ooo/o.o",
  "ooo/o.o/ooo", "ooo/ooo/ooo", "ooo/oooo/ooo", "oooo/ooo/oooo", "oo/oooo/oooo/oo",
  "o.o.o/o.o/o.o.o/o.o/o.o.o", "ooo/oooo/oooo/ooo", "o/oo/ooo/oooo/ooooo", "oooo/oooo/oooo/oooo",
  "ooo/oooo/ooo/oooo/ooo", "oooo/ooo/oooo/ooo/oooo", "ooo/oooo/ooooo/oooo/ooo",
  "ooooo/ooooo/ooooo/ooooo", "ooo/ooooo/ooooo/ooooo/ooo",
]

pub data Spot { x: F64, y: F64, radius: F64 }

pub fn spots(pips: Pips) -> List<Spot> {
  rows = patterns[pips].split('/').list()
  widest = rows.map(row => row.size).max() else 0
  spacing = 1.5 / F64(max(3, max(widest, rows.size)))
  radius = if pips == 1 { 0.26 } else { spacing * 0.38 }

  var found = List<Spot>()
  for down, row in rows {
    for across, mark in row.bytes {
      if mark != 'o' { continue }
      x = from_middle(across, row.size) * spacing
      y = from_middle(down, rows.size) * spacing
      found.push(Spot { x, y, radius })
    }
  }

  found
}

fn from_middle(at: Int, count: Int) -> F64 { F64(at) - F64(count - 1) / 2.0 }
