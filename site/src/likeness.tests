import ./alphabet { Hand }
import ./crowd { Script }
import ./hands
import ./inspector { attributes_in, ink_on }
import ./picture
import ./samples { Sample }
import ./signature { Stroke }
import ./vector { at }

fn piece_of(signature: Signature, stock: Stock) -> Piece {
  (of(signature) else panic("it isn't blank")).piece(stock)
}

fn file_of(signature: Signature, stock: Stock) -> Text {
  picture.of_piece(piece_of(signature, stock), :black)
}

// The main body of Amelia and of Henry is 64 points high, and Lady Jane's is 62.
const sample_letters = 64.0
const janes_letters = 62.0

test "unsigned Amelia is 80 mm wide and about 22 high, in the middle of a card of 90 by 50" {
  file = file_of(hands.signature_of(Sample.amelia.strokes()), :card)
  (ink, scale) = ink_on(file)
  expect ink.width().is_near(80.0, 0.1) and ink.height().is_near(22.0, 1.0)
  expect ink.middle().distance_to(at(45.0, 25.0)) < 0.1
    and (sample_letters * scale).is_near(8.4, 0.2)
  expect attributes_in(file, "width") + attributes_in(file, "height") == ["90mm", "50mm"]
  expect attributes_in(file, "viewBox") == ["0 0 90 50"]
}

test "unsigned Henry has small letters of 10 mm on a C6 envelope, and sits below the stamp" {
  (ink, scale) = ink_on(file_of(hands.signature_of(Sample.henry.strokes()), :c6))
  expect ink.width().is_near(77.0, 1.0) and (sample_letters * scale).is_near(10.0, 0.2)
  expect ink.middle().distance_to(at(81.0, 67.0)) < 0.1
}

test "an emperor's card shows her highest rank that can be read, and an envelope shows all of her" {
  set_time_limit(120s)
  emperor = hands.signed_as(Sample.lady_jane.strokes(), :emperor, seed: each(0, 10))
  card = piece_of(emperor, :card)
  shown = card.layout.stage.rank
  expect shown != :emperor and card.layout.is_legible
  expect attributes_in(picture.of_piece(card, :black), "d")
    == attributes_in(picture.svg(emperor, shown, :black), "d")
  expect janes_letters * ink_on(picture.of_piece(card, :black)).1 >= 2.0

  above = picture.svg(emperor, shown.next() else panic("it isn't the last"), :black)
  ink = vector.bounds_of(attributes_in(above, "d").flat_map(inspector.shapes_in).flat_map(it => it))
  expect janes_letters * min(80.0 / (ink.width() + 1.3), 40.0 / (ink.height() + 1.3)) < 2.0

  whole = attributes_in(picture.svg(emperor, :emperor, :black), "d")
  expect attributes_in(file_of(emperor, :c6), "d") == whole
}

test "a name that's too small even unsigned is shown unsigned, and isn't called legible" {
  tiny = hands.signed_as(hands.tiny(), :clerk)
  card = piece_of(tiny, :card)
  expect not card.layout.is_legible
    and card.layout.stage.rank == :plain
    and card.flourishes.is_empty()
  expect piece_of(tiny, :dl).layout.is_legible and piece_of(tiny, :dl).flourishes.size > 0
}

test "the small letters are measured in the longest line, even if another is busier" {
  short = Hand { size: 60.0, baseline: 300.0 }.print("mmmm").strokes
  long = Hand { size: 30.0, baseline: 420.0 }.print("on a sea voce").strokes
  (_, scale) = ink_on(file_of(hands.signature_of(each(short + long, long + short)), :dl))
  expect (30.0 * scale).is_near(10.0, 0.01)
}

test "on any stationery the ink is centered, out of the margins, and as large as it may be" {
  set_time_limit(120s)
  number = each(0..9)
  signature = hands.signed_up_to(crowd.member(each(Script.all), 9 * number), Rank.all[number])
  guest = of(signature) else panic("it isn't blank")
  for (stock, low, high) in [
    (Stock.card, at(5.0, 5.0), at(85.0, 45.0)),
    (Stock.c6, at(10.0, 30.0), at(152.0, 104.0)),
    (Stock.dl, at(10.0, 30.0), at(210.0, 100.0)),
    (Stock.a7, at(10.0, 30.0), at(174.0, 123.0)),
  ] {
    (ink, scale) = ink_on(picture.of_piece(guest.piece(stock), :gold))
    expect low.x <= ink.low.x
      and low.y <= ink.low.y
      and ink.high.x <= high.x
      and ink.high.y <= high.y
    expect ink.middle().distance_to((low + high) / 2.0) < 0.01
    letters = scale * F64(guest.letters) / 10.0
    expect 2.0 <= letters and (letters <= 10.001 or scale <= 0.15)
    expect (letters > 9.99 and scale >= 0.15) or min(ink.low.x - low.x, ink.low.y - low.y) < 0.05
  }
}

// A line in the samples' hand, with small letters of this size, whose baseline begins at (x, y).
fn joined_at(text: Str, size: F64, x: F64, y: F64) -> List<Stroke> {
  strokes = samples.joined_up(text)
  left = vector.bounds_of(strokes.flat_map(it => it.dots.map(vector.of_dot))).low.x
  hands.moved(strokes, place => at(x, y) + (place - at(left, 360.0)) * (size / sample_letters))
}

test "an address isn't shrunk to a fraction of the room, though its lines are taken for one" {
  two = joined_at("Alder Lane", 33.0, 60.0, 150.0) + joined_at("Heald Hill", 33.0, 60.0, 266.0)
  three = joined_at("Lady", 40.0, 100.0, 200.0)
    + joined_at("Jane", 40.0, 400.0, 330.0)
    + joined_at("Hill", 40.0, 700.0, 460.0)
  for (strokes, stock, least, middle) in [
    (two, Stock.dl, 70.0, at(110.0, 65.0)),
    (two, Stock.card, 70.0, at(45.0, 25.0)),
    (three, Stock.dl, 120.0, at(110.0, 65.0)),
    (three, Stock.card, 79.9, at(45.0, 25.0)),
  ] {
    (ink, _) = ink_on(file_of(hands.signature_of(strokes), stock))
    expect ink.width() >= least and ink.middle().distance_to(middle) < 0.1
  }
}

test "very large writing gets 0.15 mm to the point, though its small letters are then over 10 mm" {
  large = Hand { size: 100.0, baseline: 400.0 }.print("on").strokes
  (_, scale) = ink_on(file_of(hands.signature_of(large), each(Stock.all)))
  expect scale == 0.15
}

test "blank paper has no likeness" { expect of(hands.signature_of([])) is none }
