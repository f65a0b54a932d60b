// Draws a signature, inside an <svg>.
import ./framing
import ./likeness { Piece }
import ./nib { Nib }
import ./outline
import ./ranks { Rank }
import ./signature { Flourish, Signature }
import ./vector

// The signature as it stood at `rank`, with the share `drawn` of that rank's own flourishes.
pub view Ink(signature: Signature, rank: Rank, drawn: F64 = 1.0) {
  live flourishes = signature.flourishes_at(rank)
  live counts = framing.dots_shown(@flourishes, rank, drawn)

  <g class="ink flourishes">
    for i, flourish in @flourishes key i {
      <FlourishInk flourish={flourish} nib={signature.nib} count={@counts[i]}/>
    }
  </g>
  <g class="ink">
    for i, stroke in signature.strokes key i {
      <Shape class="stroke" d={outline.of_stroke(stroke.dots, signature.nib)}/>
    }
  </g>
}

// A guest's card or envelope, in an <svg> of its own whose units are millimeters.
pub view PieceInk(piece: Piece, label: Str) {
  <svg viewBox="0 0 {piece.stock.width} {piece.stock.height}" role="img" aria-label={label}>
    <g transform={piece.transform()}>
      <g class="ink flourishes">
        for i, path in piece.flourishes key i { <Shape class="flourish" d={path}/> }
      </g>
      <g class="ink">
        for i, path in piece.strokes key i { <Shape class="stroke" d={path}/> }
      </g>
    </g>
  </svg>
}

// The outline is set here, where the style sheet can't widen it beyond the room that's left for it.
pub view Shape(...path) {
  <path style.stroke-width={outline.width} style.stroke-linejoin="round" .../>
}

view FlourishInk(flourish: Flourish, nib: Nib, count: Size) {
  <Shape class="flourish" d={outline.of_flourish(flourish, nib, count)}/>
  if 0 < count < flourish.dots.size {
    tip = vector.of_dot(flourish.dots[count - 1])
    <g class="quill" transform="translate({tip.x} {tip.y}) rotate(-35)">
      <path class="holder" d="M-11 62 L-14 230 Q0 250 14 230 L11 62 Z"/>
      <path d="M-6 0 H6 C7 16 16 26 16 40 L11 64 H-11 L-16 40 C-16 26 -7 16 -6 0 Z"/>
      <path class="slit" d="M0 0 V32 m0 0 a3 3 0 1 0 0.1 0"/>
    </g>
  }
}
