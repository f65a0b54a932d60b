// Names that are already written, for anyone who has no pen to hand.
import ./curves
import ./pen
import ./signature { Stroke }
import ./vector { Vector, at }

pub table Sample | title: Str {
  amelia         | "Amelia"
  henry          | "Henry"
  lady_jane      | "Lady Jane"
}

// A letter's curves are chains of Béziers, with y pointing up and small letters 10 high. `joined`
// carries on from the letter before if it begins where that one ended. The pen is lifted for the
// rest.
data Letter { width: F64, joined: Text, lifted: List<Text> = [] }

const first_arch = "0,3 1,5 2,10 3.8,10 5.5,10 5,5 5,0"
const bowl = "0,3 2,7 5,11 9,9.3 5,11 2,7.5 2,3.5 2,-2 7.5,-1 9.3,10"
const upstroke = "0,3 1.5,5 2.5,7.5 3,10 3,7 2.8,4 2.8,2.5"

fn letter(name: Char) -> Letter {
  match name {
    'A' => Letter {
      width: 25.0,
      joined: "-3,-1 3,-3 7,1 10,6 13,11 16,19 19,24 19,16 19,8 19,3 19,-1.2 22,-0.6 25,3",
      lifted: ["8,9 12,10.5 17,9.5 22,11"],
    }
    'H' => Letter {
      width: 22.0,
      joined: "21,25 17,24 16.5,18 16.5,12 16.5,8 16.5,5 16.5,3 16.5,-1 19,-0.4 22,3",
      lifted: ["-1,20 2,24 7,26 7,21 7,14 7,8 6,4 5,-1 1,-2 -2,-1", "4,10.5 8,12 14,11 19,13"],
    }
    'J' => Letter {
      width: 15.0,
      joined: "2,12 -1,17 3,25 8,25 12,25 11,12 10.5,0 10,-10 7,-14 4,-13 0,-11 9,-3 15,3",
    }
    'L' => Letter {
      width: 18.0,
      joined: "0,17 6,13 15,17 15,22 15,26 9,26 8.5,18 8,10 8,0 2,0 -2,0 -2,4 2,3.5 7,3 13,-4 18,3",
    }
    'a' => Letter { width: 14.0, joined: "{bowl} 9.2,7 9,4 9,2.5 9,-1 11.5,-0.4 14,3" }
    'd' => Letter {
      width: 14.5,
      joined: "{bowl} 9.6,14 9.8,18 9.8,22 9.5,15 9.2,6 9.2,2.5 9.2,-1 12,-0.4 14.5,3",
    }
    'e' => Letter {
      width: 10.5,
      joined: "0,3 2,5 6.8,5.6 6.8,8.3 6.8,11 2,11 2,4.5 2,-1.5 7.5,-0.8 10.5,3",
    }
    'i' => Letter {
      width: 8.0,
      joined: "{upstroke} 2.8,-1 5.5,-0.5 8,3",
      lifted: ["3,15.2 3.1,15 3.2,14.6 3.3,14.2"],
    }
    'l' => Letter {
      width: 9.0,
      joined: "0,3 3.5,7 7.5,14 7.5,20 7.5,25 2.8,25 2.8,15 2.8,10 2.8,6 2.8,3.5 2.8,-1.2 6,-0.6 9,3",
    }
    'm' => Letter {
      width: 23.0,
      joined: "{first_arch} 5.5,5 7.5,10 10,10 12,10 11.5,5 11.5,0 12,5 14,10 16.5,10"
        + " 18.8,10 18,5 18,2.5 18,-1 20.5,-0.4 23,3",
    }
    'n' => Letter {
      width: 16.5,
      joined: "{first_arch} 5.5,5 7.5,10 10,10 12.3,10 11.5,5 11.5,2.5 11.5,-1 14,-0.4 16.5,3",
    }
    'r' => Letter {
      width: 11.5,
      joined: "0,3 1.5,5 3,8.5 3,11.5 3.5,9.5 5.5,9.3 7.5,9.6 6.8,7 6.5,4.5 6.5,2.5 6.5,-1 9,-0.4 11.5,3",
    }
    'y' => Letter {
      width: 13.0,
      joined: "{upstroke} 2.8,-2 8,0 9.8,10 9.8,3 9.8,-2 9.3,-5 8.5,-10 5,-12 1,-12",
    }
    else => Letter { width: 8.0, joined: "" }
  }
}

const scale = 6.4
const lean = 0.24
const baseline = 360.0

pub fn Sample.strokes(self) -> List<Stroke> { joined_up(@title) }

// Any letter that the samples don't use comes out as a space.
pub fn joined_up(name: Str) -> List<Stroke> {
  letters = name.chars.list().map(letter)
  var left = (pen.pad_width - letters.sum(letter => letter.width) * scale) / 2.0
  var joined = List<List<Vector>>(), lifted = List<List<Vector>>()
  for each in letters {
    curve = traced(each.joined, left)
    if curve.first() is some(start) {
      if edit joined.last() is some(run) and run[run.size - 1].distance_to(start) < 1.0 {
        run.extend(curve)
      } else {
        joined.push(curve)
      }
    }

    for chain in each.lifted { lifted.push(traced(chain, left)) }
    left += each.width * scale
  }

  (joined + lifted).map(curve => pen.stroke_along(curve))
}

fn traced(chain: Str, left: F64) -> List<Vector> {
  places = chain.words().list().map(pair => place_of(pair, left))
  var curve: List<Vector> = [places.first() else return []]
  for i in 3..places.size by 3 {
    curve.extend(curves.bezier(places[i - 3], places[i - 2], places[i - 1], places[i]))
  }

  curve
}

fn place_of(pair: Str, left: F64) -> Vector {
  [x, y] =
    pair.split(',').list().filter_map(part => part.to_float()) else panic("bad letter: {pair}")
  at(left + (x + y * lean) * scale, baseline - y * scale)
}

// The letters of a word share a stroke, and dots and bars have their own.
expect Sample.all.map(sample => sample.strokes().size) == [3, 3, 2]
