// Printed handwriting for the tests. It knows where it put the small letters, so the finder and the
// flourishes can be judged without asking the finder.
import ./curves
import ./dice { Dice }
import ./pen
import ./signature { Stroke }
import ./vector { Vector, at }

// A letter's strokes have a semicolon between them. Here y points up from the baseline, and small
// letters are 10 high, tall ones 20.
table strokes_of(letter: Char) -> Str {
  'a'  => "7,8 5,10 2,9.5 0,6 0,3 2,0 5,0.5 7,4 7,10 7,0"
  'b'  => "0,20 0,0; 0,7 2,10 5,10 7,7 7,3 5,0 2,0 0,2"
  'c'  => "7,8 5,10 2,10 0,7 0,3 2,0 5,0 7,2"
  'd'  => "7,8 5,10 2,10 0,7 0,3 2,0 5,0 7,3; 7,20 7,0"
  'e'  => "0,5 7,5.5 6.5,8.5 4,10 1.5,9 0,6 0,3 2,0 5,0 7,1.5"
  'f'  => "6,19 4,20 2,18 2,0; 0,10 5,10"
  'g'  => "7,8 5,10 2,10 0,7 0,3 2,0 5,0 7,3; 7,10 7,-5 5,-8 2,-8 0,-6"
  'h'  => "0,20 0,0 0,6 2,9.5 5,10 7,8 7,0"
  'i'  => "0,10 0,0; 0,14 0.3,13.5"
  'j'  => "3,10 3,-6 2,-8 0,-7; 3,14 3.3,13.5"
  'k'  => "0,20 0,0; 6,10 0,4.5 6,0"
  'l'  => "0,20 0,0"
  'm'  => "0,10 0,0 0,7 2,10 4,10 5.5,8 5.5,0 5.5,7 7.5,10 9.5,10 11,8 11,0"
  'n'  => "0,10 0,0 0,6 2,9.5 5,10 7,8 7,0"
  'o'  => "4,10 1.5,9 0,6 0,4 1.5,1 4,0 6.5,1 8,4 8,6 6.5,9 4,10"
  'p'  => "0,10 0,-8; 0,7 2,10 5,10 7,7 7,3 5,0 2,0 0,2"
  'q'  => "7,8 5,10 2,10 0,7 0,3 2,0 5,0 7,3 7,10 7,-8"
  'r'  => "0,10 0,0; 0,6 2,9.5 4,10 5.5,9"
  's'  => "6,9 4,10 1,9.5 0,7.5 1.5,5.5 5,4.5 6,2.5 5,0.5 2,0 0,1"
  't'  => "2,16 2,2 3,0 5,0.5; 0,10 5,10"
  'u'  => "0,10 0,2 2,0 5,0.5 7,4 7,10 7,0"
  'v'  => "0,10 3.5,0 7,10"
  'w'  => "0,10 2.5,0 5.5,9 8.5,0 11,10"
  'x'  => "0,10 7,0; 7,10 0,0"
  'y'  => "0,10 3.5,0; 7,10 1,-8"
  'z'  => "0,10 7,10 0,0 7,0"
  'A'  => "0,0 6,20 12,0; 2,7 10,7"
  'B'  => "0,20 0,0; 0,20 6,20 9,17 9,13 4,10.5 10,8 10,3 7,0 0,0"
  'C'  => "12,17 9,20 4,20 1,16 0,10 1,4 4,0 9,0 12,3"
  'D'  => "0,20 0,0; 0,20 6,20 10,16 11,10 10,4 6,0 0,0"
  'E'  => "0,20 0,0 10,0; 0,20 10,20; 0,10 8,10"
  'F'  => "0,20 0,0; 0,20 10,20; 0,11 7,11"
  'G'  => "12,17 9,20 4,20 1,16 0,10 1,4 4,0 9,0 12,3 12,9 7,9"
  'H'  => "0,20 0,0; 11,20 11,0; 0,10 11,10"
  'I'  => "3,20 3,0; 0,20 6,20; 0,0 6,0"
  'J'  => "8,20 8,4 6,0 2,0 0,4"
  'K'  => "0,20 0,0; 10,20 0,9; 3,12 11,0"
  'L'  => "0,20 0,0 10,0"
  'M'  => "0,0 1,20 7,6 13,20 14,0"
  'N'  => "0,0 0,20 11,0 11,20"
  'O'  => "7,20 2,18 0,12 0,8 2,2 7,0 12,2 14,8 14,12 12,18 7,20"
  'P'  => "0,20 0,0; 0,20 7,20 10,17 10,12 7,9 0,9"
  'Q'  => "7,20 2,18 0,12 0,8 2,2 7,0 12,2 14,8 14,12 12,18 7,20; 8,4 14,-3"
  'R'  => "0,20 0,0; 0,20 7,20 10,17 10,13 7,10 1,10 11,0"
  'S'  => "10,18 7,20 3,20 0,17 1,12 9,8 10,3 7,0 3,0 0,2"
  'T'  => "6,20 6,0; 0,20 12,20"
  'U'  => "0,20 0,4 3,0 8,0 11,4 11,20"
  'V'  => "0,20 6,0 12,20"
  'W'  => "0,20 4,0 8,15 12,0 16,20"
  'X'  => "0,20 11,0; 11,20 0,0"
  'Y'  => "0,20 6,10; 12,20 6,10 6,0"
  'Z'  => "0,20 11,20 0,0 11,0"
  else => ""
}

const letter_gap = 3.5

// `size` is the height of the small letters in points, and `tallness` is how many times that the
// capitals are. `wobble` is the share by which each letter's size and place may be off, and the pen
// strays from its line by up to `shake` points.
pub data Hand {
  size: F64 = 60.0,
  tallness: F64 = 2.0,
  slope: F64 = 0.0,
  lean: F64 = 0.0,
  wobble: F64 = 0.0,
  shake: F64 = 0.0,
  middle: F64 = 500.0,
  baseline: F64 = 350.0,
}

pub const plain = Hand {}
pub const tall = Hand { size: 80.0, tallness: 2.5 }
pub const italic = Hand { size: 30.0, tallness: 1.6, lean: 0.25 }
pub const unsteady = Hand { size: 50.0, lean: 0.1, wobble: 0.08, shake: 1.5 }

// `small` has the places on the small letters that lie between their feet and the height of an x.
pub data Printed { strokes: List<Stroke> = [], small: List<Vector> = [] }

// The name is centered on the hand's `middle`, where its baseline is at the height that it gives.
pub fn Hand.print(self, name: Str, seed: Int = 0) -> Printed {
  letters = name.chars.list()
  var printed = Printed {}, dice = Dice(seed), left = -letters.sum(width_of) / 2.0
  for letter in letters {
    (scale, lift) = (1.0 + @wobble * dice.between(-1.0, 1.0), @wobble * dice.between(-10.0, 10.0))
    for line in lines_of(letter) {
      places = curves.evenly_spaced(line, 0.8)
      on_paper = places.map(place => {
        y = @height_of(place.y, letter) * scale + lift
        x = left + place.x * scale + @lean * y
        at(@middle, @baseline) + at(x, @slope * x - y) * (@size / 10.0)
      })

      shaken = on_paper.map(it => it + at(dice.sign(), dice.sign()) * dice.between(0.0, @shake))
      printed.strokes.push(pen.stroke_along(shaken))
      for i, place in places {
        if letter is 'a'..='z' and 0.0 <= place.y <= 10.0 { printed.small.push(on_paper[i]) }
      }
    }

    left += width_of(letter)
  }

  printed
}

// The corners of a name's main body, clockwise from the top left. They leave out the allowances
// that README.md gives the finder: a quarter of the height above and below, and 21 points at each
// end.
pub fn Hand.heart_of(self, name: Str) -> List<Vector> {
  half = (name.chars.list().sum(width_of) / 2.0) * @size / 10.0
  (left, right) = (21.0 - half + @lean * @size, half - letter_gap * @size / 10.0 - 21.0)
  corners = [(left, 0.75), (right, 0.75), (right, 0.25), (left, 0.25)]
  corners.map(((x, height)) => at(@middle + x, @baseline + @slope * x - height * @size))
}

fn Hand.height_of(self, y: F64, letter: Char) -> F64 {
  if letter is 'A'..='Z' { return y * @tallness / 2.0 }
  if y > 10.0 { 10.0 + (y - 10.0) * (@tallness - 1.0) } else { y }
}

fn width_of(letter: Char) -> F64 {
  (lines_of(letter).flat_map(line => line.map(place => place.x)).max() else 3.0) + letter_gap
}

fn lines_of(letter: Char) -> List<List<Vector>> {
  lines = strokes_of(letter).split(';').list().filter(line => not line.is_blank())
  lines.map(line => line.words().list().map(pair => {
    [x, y] = pair.split(',').list().filter_map(it => it.to_float()) else panic("bad place: {pair}")
    at(x, y)
  }))
}
