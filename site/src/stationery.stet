// The nibs, inks and paper that there are to choose from.
import json { Json }
import ./nib { Nib }
import ./pen

pub table Breadth | title: Str | points: Int {
  fine            | "Fine"     | 9
  broad           | "Broad"    | 14
  poster          | "Poster"   | 19
}

pub table Slant | degrees: Int {
  flat          | 25
  italic        | 35
  steep         | 45
}

pub data Cut { breadth: Breadth = :broad, slant: Slant = :italic }

pub fn Cut.nib(self) -> Nib { pen.cut_nib(@breadth.points, @slant.degrees) }

// A signature keeps only its nib, so that the buttons can't disagree with it after an Undo.
pub fn cut_of(nib: Nib) -> Cut {
  cuts = Breadth.all.flat_map(breadth => Slant.all.map(slant => Cut { breadth, slant }))
  cuts.first_where(cut => cut.nib() == nib) else Cut {}
}

pub table Inkwell | title: Str          | letters: Literal | flourishes: Literal {
  crimson         | "Black and crimson" | "#1c1d2b"        | "#8f2320"
  gold            | "Blue and gold"     | "#1b2f6b"        | "#a87b1c"
  green           | "Walnut and green"  | "#40291a"        | "#2c6a4a"
  black           | "All black"         | "#1c1d2b"        | "#1c1d2b"
}

// These are in millimeters. An envelope's top margin leaves room for the stamp.
pub table Stock | title: Str   | width: Int | height: Int | margin: Int | top_margin: Int {
  card          | "Place card" | 90         | 50          | 5           | 5
  c6            | "C6"         | 162        | 114         | 10          | 30
  dl            | "DL"         | 220        | 110         | 10          | 30
  a7            | "US A7"      | 184        | 133         | 10          | 30
}

pub Stock is Json

test "every cut can be told from its nib" (cut: Cut) { expect cut_of(cut.nib()) == cut }
