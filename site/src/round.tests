fn entry(id: Text, rank: Rank?, version: Text = "first") -> Entry { Entry { id, version, rank } }

fn line_after(round: Round, lists: [List<Entry>]) -> Text? {
  var left = copy round
  for list in lists { left = try left.outlasting(list) }
  left.line(false)
}

test "a guest who fell short has been tried, but isn't counted as signed" {
  var round = Round(:knight, [
    entry("ann", :plain), entry("bob", :clerk), entry("cy", :duke), entry("di", none),
  ])
  round.record("ann", :fell_short)
  expect (round.tried(), round.due()) == (1, 2) and round.next_guest() == "bob"
  expect round.line(true) == "Signed 0 of 2 guests up to Knight so far."
  expect round.line(false) == "Stopped after signing 0 of 2 guests up to Knight."
  round.record("bob", :signed)
  expect round.line(false)
    == "Signed 1 of 2 guests up to Knight. No flourish would fit the rest that time, so please try again."
}

test "the line stays above a guest who fell short, until she's saved again or taken back" {
  var round = Round(:knight, [entry("ann", :plain), entry("bob", :plain)])
  round.record("ann", :fell_short)
  round.record("bob", :signed)
  (ann, bob) = (entry("ann", :clerk), entry("bob", :knight))
  ended: List<Entry> = [entry("ann", none), bob]
  expect line_after(round, [ended, [ann, bob]]) == round.line(false)
  expect line_after(round, [ended, [bob]]) == "Signed 1 of 1 guest up to Knight."
  expect line_after(round, [ended, [bob], [ann, bob]]) is none
  expect line_after(round, [ended, [entry("ann", :clerk, version: "second"), bob]]) is none
}
