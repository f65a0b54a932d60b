// What the scribe sees in the handwriting, and the drafts that it had to throw away.
import ./baseline
import ./desk
import ./ends
import ./vector { Vector }
import ./wording

// More than a few rejected drafts would hide the signature.
const most_drawn = 4

live free_ends = ends.free_ends(desk.work)

// Each line of writing has one baseline, however many parts its body is in.
live lines = baseline.bodies_of(desk.work.strokes)

fn points(places: [Vector]) -> Text {
  places.map(place => "{place.x.to_fixed(1)},{place.y.to_fixed(1)}").join(" ")
}

// This goes inside the pad's <svg>.
pub view Markings() {
  <g class="markings">
    for i, body in desk.work.bodies key i {
      <polygon class="body" points={points(baseline.corners(body))}/>
    }
    for i, line in @lines key i {
      <polyline class="baseline" points={points(baseline.corners(line)[2..])}/>
    }
    for i, rejection in desk.rejections[..min(most_drawn, desk.rejections.size)] key i {
      <polyline class="rejected" points={points(rejection.dots.map(vector.of_dot))}/>
    }
    for i, end in @free_ends key i {
      <circle class="free-end" cx={end.pose.place.x} cy={end.pose.place.y} r="13"/>
    }
  </g>
}

pub view Legend() {
  <ul class="legend">
    <li class="body">"Main body"</li>
    <li class="baseline">"Baseline"</li>
    <li class="free-end">{@free_ends.size.with_noun("free end", "free ends")}</li>
    for line in wording.rejections(desk.rejections.map(rejection => rejection.objection)) {
      <li class="rejected">{line}</li>
    }
  </ul>
}
