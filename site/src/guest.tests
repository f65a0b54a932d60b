import ./hands
import ./samples { Sample }
import ./signature { Stroke }
import ./stationery { Stock }

test "whatever strokes were saved, the guest can be laid out, or else is called unreadable" (
  strokes: List<Stroke>,
  stock: Stock,
) {
  set_time_limit(120s)
  found = from_text(json.encode(Keepsake { strokes }))
  expect (found is none) == strokes.all(stroke => stroke.dots.size < 2)
  if found is some(guest) {
    expect guest.likeness.piece(stock).layout.placement.scale > 0
  }
}

test "a guest who's at the rank or above it, or who can't be read, has nothing new to save" {
  notary = text_of(hands.signed_as(Sample.henry.strokes(), :notary))
  expect signed_up_to(notary, each(Rank.clerk, Rank.notary), 1)
    == Signed { text: none, has_reached: true }
  expect signed_up_to(each("", `{}`), :clerk, 1) == Signed { text: none, has_reached: false }
}
