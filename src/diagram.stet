// A picture of the ring and the wheel, as they're set before a layer is drawn.
import markup
import ./curve { Point, polar }
import ./flower { Layer }

// A gear's toothed edge. There's a corner at `radius - depth` at the angle `turns`, which is a
// ring's tooth or the gap in a wheel that meshes with it.
fn toothed_edge(center: Point, radius: F64, depth: F64, teeth: Int, turns: F64) -> Text {
  corners = List.filled_by(2 * teeth, corner => {
    distance = if corner % 2 == 0 { radius - depth } else { radius + depth }
    center.plus(polar(distance, turns + F64(corner) / F64(2 * teeth))).pair()
  })

  "M{corners.join(" ")} Z"
}

fn dot(at: Point, radius: F64, color: Str) -> Html {
  "<circle cx='{at.x.to_fixed(2)}' cy='{at.y.to_fixed(2)}' r='{radius}' fill='{color}' stroke='#444' stroke-width='0.15'/>"
}

fn label(at: Point, text: Str) -> Html {
  "<text x='{at.x.to_fixed(2)}' y='{(at.y + 0.8).to_fixed(2)}' font-size='2.3' fill='#222' text-anchor='middle'>{text}</text>"
}

// Draws around the origin, with the ring's teeth at `radius`. The labels reach 6 units further.
pub fn setup(layer: Layer, radius: F64) -> Html {
  pair = layer.rosette.pair
  zoom = radius / layer.rosette.scale.radius(pair.ring)
  turns = F64(layer.start) / F64(pair.ring)
  wheel_radius = layer.rosette.scale.radius(pair.wheel) * zoom
  wheel_center = polar(layer.rosette.orbit() * zoom, turns)
  hole = polar(layer.rosette.outer_radius() * zoom, turns)

  depth = min(1.8 * radius / F64(pair.ring), min(wheel_radius / 2.0, 1.0))
  ring = toothed_edge(Point { x: 0.0, y: 0.0 }, radius, depth, pair.ring, 0.0)
  wheel = toothed_edge(wheel_center, wheel_radius, depth, pair.wheel, turns)
  rim = radius + 2.4

  // Tooth 0 keeps its mark, but gives up its label to a start that's close beside it.
  zero: Html = if 0.04 < turns < 0.96 { label(polar(rim + 1.8, 0.0), "0") } else { "" }
  """
    <circle r="{rim}" fill="#e9e5dc" stroke="#999" stroke-width="0.15"/>
    <path d="{ring}" fill="white" stroke="#999" stroke-width="0.1"/>
    <path class="wheel" d="{wheel}" fill="#dceaf3" stroke="#5b7f99" stroke-width="0.1"/>
    <path d="M{polar(radius, 0.0).pair()} {polar(rim, 0.0).pair()}" stroke="#888" stroke-width="0.3"/>
    <path d="M{hole.pair()} {polar(rim, turns).pair()}" stroke="#222" stroke-width="0.3"/>
    {dot(wheel_center, 0.15, "#444")}{dot(hole, 0.9, layer.pen.hex())}
    {zero}{label(polar(rim + 1.8, turns), "{layer.start}")}
    """
}
