// What the page says about a signature.
import ./ends
import ./layout { Layout }
import ./ranks { Rank }
import ./refit { Clash }
import ./signature { Figure, Objection, Signature }
import ./stationery { Cut }

pub const no_free_end = ", but found no free end."

// This depends on the ink alone, so it's still right after an Undo or a reload.
pub fn latest_signing(signature: Signature) -> Text {
  ending = if ends.is_extended_at(signature.rank(), signature) { "." } else { no_free_end }
  "Added {latest_additions(signature)}{ending}"
}

// Lists what the latest signing added, as in "a swash and two spirals".
fn latest_additions(signature: Signature) -> Text {
  var counts = Map<Figure, Int>()
  for flourish in signature.flourishes {
    if flourish.rank == signature.rank() { counts.get_or_insert(flourish.figure, 0) += 1 }
  }

  listed(counts.map((figure, count) => counted(figure, count)))
}

fn counted(figure: Figure, count: Int) -> Text {
  match count {
    1 => if figure == :underline { "an underline" } else { "a {figure.name}" }
    2 => "two {figure.name}s"
    3 => "three {figure.name}s"
    else => "{count} {figure.name}s"
  }
}

fn listed(items: [Text]) -> Text {
  if items.size < 2 { return items.join("") }
  "{items[..items.size - 1].join(", ")} and {items[items.size - 1]}"
}

expect listed([counted(:underline, 1)]) == "an underline"

expect listed([counted(:loop, 2), counted(:crown, 1), counted(:spiral, 3)])
  == "two loops, a crown and three spirals"

pub fn left_out(count: Int) -> Text {
  "Left out {count.with_noun("saved flourish", "saved flourishes")} that broke a rule."
}

// The line under a guest, about those of its ranks that found no free end.
pub fn without_free_ends(ranks: [Rank]) -> Text? {
  claim (result is none) == ranks.is_empty()

  if ranks.is_empty() { return none }
  signings = if ranks.size == 1 { "signing" } else { "signings" }
  "The {listed(ranks.map(rank => "{rank.title}'s"))} {signings} found no free end."
}

// Why a piece doesn't show a guest's own rank, or can't be read.
pub fn demotion(rank: Rank, layout: Layout) -> Text? {
  claim (result is none) == (layout.is_legible and layout.stage.rank == rank)

  shown = layout.stage.rank
  if not layout.is_legible {
    return "Too small to read: even unsigned, as shown, the small letters are under 2 mm."
  }

  if shown == rank { return none }
  "Shown as {shown.style}, since at any higher rank the small letters would be under 2 mm."
}

table reason(objection: Objection) -> Str {
  :enters_the_letters  => "entering the letters"
  :thick_crosses_thick => "crossing thick with thick"
  :out_of_turn         => "coming out of turn"
}

pub fn bent(count: Int) -> Text {
  "Bent {count.with_noun("flourish", "flourishes")} a little, to keep to the rules with this nib."
}

pub fn nib_refused(cut: Cut, clash: Clash) -> Text {
  culprit = "the {clash.flourish.rank.title}'s {clash.flourish.figure.name}"
  "The nib is unchanged, since {cut.breadth.title} at {cut.slant.degrees}° can't draw {culprit} without {reason(clash.objection)}. Undo that signing, and try again."
}

// There's a line for each rule that was broken.
pub fn rejections(objections: [Objection]) -> List<Text> {
  Objection.all.filter(rule => objections.has(rule)).map(rule => {
    count = objections.count(objection => objection == rule)
    "{count.with_noun("draft", "drafts")} rejected for {reason(rule)}"
  })
}

expect rejections([]).is_empty()

expect rejections([:thick_crosses_thick, :enters_the_letters, :thick_crosses_thick]) == [
  "1 draft rejected for entering the letters",
  "2 drafts rejected for crossing thick with thick",
]
