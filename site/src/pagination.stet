// How the pieces are shared out among pages.
import ./stationery { Stock }

pub const cards_across = 2
const cards_to_a_page = 10

// Each guest is on one page, in order, and every page but the last is full.
pub fn pages_of(guests: [Text], stock: Stock) -> List<List<Text>> {
  spec full = if stock == :card { 10 } else { 1 }
  claim result.flat_map(page => page) == guests
  claim every i, page in result {
    0 < page.size <= full and (page.size == full or i == result.size - 1)
  }

  room = if stock == :card { cards_to_a_page } else { 1 }
  var pages = List<List<Text>>(), first = 0
  while first < guests.size {
    end = min(first + room, guests.size)
    pages.push(guests[first..end])
    first = end
  }

  pages
}

// A level or upright line, in millimeters from the top left corner of the first card.
pub data Mark { left: Int, top: Int, right: Int, bottom: Int }

// A mark begins this near to the cards, and ends this far from them.
const near = 1
const far = 5

// There's a mark at both ends of each cut.
pub fn cutting_marks(cards: Size) -> List<Mark> {
  spec bottom_of_cards = 50 * ((cards + 1) / 2)
  claim every mark in result {
    mark.right < 0 or mark.left > 180 or mark.bottom < 0 or mark.top > bottom_of_cards
  }

  rows = cards.ceil_div(cards_across)
  (width, height) = (cards_across * Stock.card.width, rows * Stock.card.height)
  var marks = List<Mark>()
  for column in 0..=cards_across {
    x = column * Stock.card.width
    marks.push(Mark { left: x, right: x, top: -far, bottom: -near })
    marks.push(Mark { left: x, right: x, top: height + near, bottom: height + far })
  }

  for row in 0..=rows {
    y = row * Stock.card.height
    marks.push(Mark { left: -far, right: -near, top: y, bottom: y })
    marks.push(Mark { left: width + near, right: width + far, top: y, bottom: y })
  }

  marks
}

test "23 cards take pages of ten, ten and three, and envelopes take one each" {
  guests = List.filled_by(23, i => "{i}")
  expect pages_of(guests, :card).map(page => page.size) == [10, 10, 3]
  expect pages_of(guests, :dl) == guests.map(id => List.filled(1, id))
  expect pages_of([], :card).is_empty()
}
