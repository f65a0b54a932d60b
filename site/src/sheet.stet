// The whole progression, from the plain name to the emperor's.
import icons { Icon }
import ./desk
import ./framing
import ./ink { Ink }
import ./ranks { Rank }
import ./signature { Signature }
import ./specimen

pub view Sheet() {
  <section class="sheet paper" aria-labelledby="sheet-title">
    <hgroup>
      <h2 id="sheet-title">"From Clerk to Emperor"</h2>
      if desk.is_blank {
        <p>"This is a specimen. Your own name will take its place."</p>
      } else {
        <p>"Each signing keeps every flourish of the one before."</p>
      }
    </hgroup>
    <ol>
      for rank in Rank.all {
        if desk.is_blank {
          <Entry signature={specimen.signed} rank={rank}/>
        } else {
          <Entry signature={desk.work} rank={rank}/>
        }
      }
    </ol>
  </section>
}

view Entry(signature: Signature, rank: Rank) {
  live is_reached = Int(rank) <= Int(signature.rank())

  <li class="entry as-{rank.name}" class.reached={@is_reached}>
    if @is_reached {
      <Portrait signature={signature} rank={rank}/>
    } else {
      <p class="vacancy">"Not yet signed"</p>
    }
    <div class="caption">
      <h3>{rank.title}</h3>
      if @is_reached and not desk.is_blank {
        <button
          class="ghost icon small"
          aria-label="Download {rank.title}"
          on.click={desk.download(rank)}
        >
          <Icon name={icons.download}/>
        </button>
      }
    </div>
  </li>
}

// The signature at one rank, in a picture that just fits it.
view Portrait(signature: Signature, rank: Rank) {
  live bounds = framing.bounds_at(signature, rank)

  <svg
    viewBox="{@bounds.low.x} {@bounds.low.y} {@bounds.width()} {@bounds.height()}"
    role="img"
    aria-label="Signature: {rank.title}"
  >
    <Ink signature={signature} rank={rank}/>
  </svg>
}
