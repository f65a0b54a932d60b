// A signature as an SVG file of its own, with no paper behind it, so it can go on an invitation.
import markup
import ./framing
import ./likeness { Piece }
import ./outline
import ./ranks { Rank }
import ./signature { Signature }
import ./stationery { Inkwell }

pub fn file_name(rank: Rank) -> Text { "signature-{rank.name}.svg" }

pub fn svg(signature: Signature, rank: Rank, inkwell: Inkwell) -> Text {
  bounds = framing.bounds_at(signature, rank)
  view_box = [bounds.low.x, bounds.low.y, bounds.width(), bounds.height()]
    .map(it => it.to_fixed(1))
    .join(" ")
  flourishes =
    signature.flourishes_at(rank).map(it => outline.of_flourish(it, signature.nib, it.dots.size))
  strokes = signature.strokes.map(it => outline.of_stroke(it.dots, signature.nib))
  picture: Html = """
    <svg xmlns="http://www.w3.org/2000/svg" viewBox="{view_box}" stroke-width="{outline.width}" stroke-linejoin="round">
    {layer(flourishes, inkwell.flourishes)}
    {layer(strokes, inkwell.letters)}
    </svg>
    """
  picture.xml()
}

// A guest's card or envelope, at its true size.
pub fn of_piece(piece: Piece, inkwell: Inkwell) -> Text {
  (width, height) = (piece.stock.width, piece.stock.height)
  picture: Html = """
    <svg xmlns="http://www.w3.org/2000/svg" width="{width}mm" height="{height}mm" viewBox="0 0 {width} {height}">
    <g transform="{piece.transform()}" stroke-width="{outline.width}" stroke-linejoin="round">
    {layer(piece.flourishes, inkwell.flourishes)}
    {layer(piece.strokes, inkwell.letters)}
    </g>
    </svg>
    """
  picture.xml()
}

fn layer(shapes: [Text], color: Literal) -> Html {
  var paths = List<Html>()
  for shape in shapes { paths.push("<path d='{shape}'/>") }
  "<g fill='{color}' stroke='{color}'>{paths}</g>"
}
