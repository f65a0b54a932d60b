// Each signing raises a signature by one rank.
pub table Rank | title: Str   | style: Str {
  plain        | "As written" | "just as it was written"
  clerk        | "Clerk"      | "a Clerk"
  notary       | "Notary"     | "a Notary"
  alderman     | "Alderman"   | "an Alderman"
  knight       | "Knight"     | "a Knight"
  baron        | "Baron"      | "a Baron"
  duke         | "Duke"       | "a Duke"
  monarch      | "Monarch"    | "a Monarch"
  emperor      | "Emperor"    | "an Emperor"
}

pub fn Rank.next(self) -> Rank? { Rank.all.get(Int(self) + 1) }

expect Rank.plain.next() == Rank.clerk
expect Rank.emperor.next() is none
