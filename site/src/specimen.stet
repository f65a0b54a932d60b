// A sample name that signs itself, to show what the page does before anything has been written.
import ./desk
import ./ranks { Rank }
import ./samples { Sample }
import ./scribe
import ./signature { Signature }
import ./stationery { Cut }

// Of a dozen that were tried, this made the handsomest.
const seed = 700

pub var signed = Signature(Cut {}.nib(), Sample.amelia.strokes())

// Signing takes a moment, so it stops as soon as someone's own pen touches the paper.
task rise {
  run while desk.is_blank and desk.trail is none

  for rank in Rank.all[Int(@signed.rank()) + 1..] {
    await sleep(350ms)
    _ = scribe.sign(edit @signed, seed + Int(rank))
  }
}
