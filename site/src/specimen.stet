// A sample name that signs itself, to show what the page does before anything has been written.
import worker
import ./desk
import ./ranks { Rank }
import ./samples { Sample }
import ./scribe
import ./signature { Signature }
import ./stationery { Cut }

// Of a dozen that were tried, this made the handsomest.
const seed = 700

pub var signed = Signature(Cut {}.nib(), Sample.amelia.strokes())

// Signing takes a moment, and someone's own pen may touch the paper during it, so a worker does it.
task rise {
  run while desk.is_blank and desk.trail is none

  for rank in Rank.all[Int(@signed.rank()) + 1..] {
    await sleep(350ms)
    before = copy @signed
    @signed = await worker.run(() => signed_as(before, rank)) else signed_as(before, rank)
  }
}

fn signed_as(take signature: Signature, rank: Rank) -> Signature {
  _ = scribe.sign(edit signature, seed + Int(rank))
  signature
}
