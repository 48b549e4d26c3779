// The SVG sheet: the whole flower, and below it each layer with its instructions. Its units are
// millimeters, on a page as wide as A4, which three layers fill.
import markup
import ./curve
import ./diagram
import ./flower { Flower, Layer }
import ./instructions
import ./ranking { is_substitute }

const page_width = 210.0
const margin = 12.0
const flower_radius = 61.0
const flower_middle = 92.0
const cards_top = 159.0

const preview_radius = 18.0
const diagram_middle = 70.0
const diagram_radius = 14.5
const least_card_height = 44.0
const text_left = 94.0
const line_height = 4.4
const line_length = 70  // in characters, allowing for a wide font

// A pen that's lighter than this in Oklab gets a gray edge, or it would vanish on the white page.
const pale_lightness = 0.93

table Style | size: F64 | weight: Str | color: Str {
  heading   | 3.8       | "bold"      | "#222"
  plain     | 3.0       | "normal"    | "#222"
  quiet     | 3.0       | "normal"    | "#666"
  warning   | 3.0       | "normal"    | "#b3400b"
}

fn text_at(x: F64, y: F64, style: Style, text: Str) -> Html {
  """
    <text x="{x.to_fixed(1)}" y="{y.to_fixed(1)}" font-size="{style.size}" font-weight="{style.weight}" fill="{style.color}">{text}</text>

    """
}

fn ink(layer: Layer, zoom: F64, width: F64) -> Html {
  path = curve.path(layer.rosette, layer.start, zoom)
  edge: Html = if layer.pen.color.to_oklab().0 > pale_lightness {
    "<path d='{path}' stroke='#999' stroke-width='{(width * 1.8).to_fixed(2)}'/>"
  } else {
    ""
  }

  "{edge}<path class='ink' d='{path}' stroke='{layer.pen.hex()}' stroke-width='{width.to_fixed(2)}'/>\n"
}

// A longer line is drawn finer, so that its laps don't run together.
fn pen_width(layer: Layer, widest: F64) -> F64 {
  widest * (20.0 / F64(layer.rosette.pair.petals())).sqrt().clamp(0.4, 1.0)
}

fn wrapped(text: Str) -> List<Text> {
  var lines = List<Text>()
  for word in text.words() {
    if edit lines.last() is some(line) and line.size + 1 + word.size <= line_length {
      line.add(" {word}")
    } else {
      lines.push(word)
    }
  }

  lines
}

// Text that's being set down a card. `bottom` is the baseline of its last line.
type Column { lines: List<Html> = [], bottom: F64 = 4.0 }

fn Column.add(edit self, style: Style, text: Str, label: Str = "") {
  @bottom += 1.0
  left = if label.is_empty() { text_left } else { text_left + 4.5 }
  if not label.is_empty() {
    @lines.push(text_at(text_left, @bottom + line_height, style, label))
  }

  for line in wrapped(text) {
    @bottom += line_height
    @lines.push(text_at(left, @bottom, style, line))
  }
}

// Returns one layer's card, with its top at 0, and its height.
fn card(flower: Flower, index: Size) -> (Html, F64) {
  layer = flower.layers[index]
  words = instructions.card(flower, index)
  var column = Column {}
  column.add(:heading, words.title)
  column.add(:quiet, words.summary)
  for warning in words.warnings { column.add(:warning, warning) }
  for at, step in words.steps { column.add(:plain, step, label: "{at + 1}.") }

  preview = ink(layer, preview_radius / layer.rosette.outer_radius(), pen_width(layer, 0.28))
  drawing: Html = """
    <path d="M{margin},0 H{page_width - margin}" stroke="#ddd" stroke-width="0.2"/>
    <g transform="translate({margin + preview_radius} {least_card_height / 2.0})">{preview}</g>
    <g transform="translate({diagram_middle} {least_card_height / 2.0})">{diagram.setup(layer, diagram_radius)}</g>
    {column.lines}
    """
  (drawing, max(least_card_height, column.bottom + 6.0))
}

fn whole_flower(flower: Flower) -> Html {
  widest =
    flower.layers.max_by(layer => layer.rosette.outer_radius()) else panic("a flower has a layer")
  zoom = flower_radius / widest.rosette.outer_radius()
  inks = flower.layers.map(layer => ink(layer, zoom, pen_width(layer, 0.45)))

  layers = flower.layers.size.with_noun("layer", "layers")
  substitutes = flower.layers.count(layer => is_substitute(layer.rosette, layer.request))
  var caption = "{layers} · {instructions.width(widest.rosette)} wide on paper"
  if substitutes > 0 {
    caption.add(" · {substitutes.with_noun("substitute", "substitutes")}")
  }

  """
    <g text-anchor="middle" transform="translate({page_width / 2.0} 0)">
    <text y="18" font-family="Georgia, serif" font-size="7" fill="#222">Gears for a Flower</text>
    {text_at(0.0, 25.0, if substitutes > 0 { :warning } else { :quiet }, caption)}
    <g transform="translate(0 {flower_middle})">{inks}</g>
    </g>
    """
}

pub fn draw(flower: Flower) -> Text {
  var cards = List<Html>(), top = cards_top
  for index in 0..flower.layers.size {
    (drawing, height) = card(flower, index)
    cards.push("<g class='card' transform='translate(0 {top.to_fixed(1)})'>{drawing}</g>\n")
    top += height
  }

  height = (top + margin / 2.0).ceil()
  page: Html = """
    <svg xmlns="http://www.w3.org/2000/svg" width="{page_width}mm" height="{height}mm" viewBox="0 0 {page_width} {height}">
    <title>Gears for a Flower</title>
    <rect width="{page_width}" height="{height}" fill="white"/>
    <g font-family="Helvetica, Arial, sans-serif" fill="none" stroke-linejoin="round">
    {whole_flower(flower)}
    {cards}</g>
    </svg>

    """
  page.xml()
}
