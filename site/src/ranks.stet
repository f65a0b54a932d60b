// Each signing raises a signature by one rank.
pub table Rank | title: Str   | style: Str    | motto: Str {
  plain        | "As written" | "written"     | "An honest name, with everything still ahead of it."
  clerk        | "Clerk"      | "a Clerk"     | "Good for receipts and small parcels."
  notary       | "Notary"     | "a Notary"    | "Witnessed, and rather pleased about it."
  alderman     | "Alderman"   | "an Alderman" | "Has opened a bridge."
  knight       | "Knight"     | "a Knight"    | "No forger would have the patience."
  baron        | "Baron"      | "a Baron"     | "Owns the land on both sides."
  duke         | "Duke"       | "a Duke"      | "Will be needing a larger envelope."
  monarch      | "Monarch"    | "a Monarch"   | "Whatever is written above this is law."
  emperor      | "Emperor"    | "an Emperor"  | "The sun never sets on it."
}

pub fn Rank.next(self) -> Rank? { Rank.all.get(Int(self) + 1) }

expect Rank.plain.next() == Rank.clerk
expect Rank.emperor.next() is none
