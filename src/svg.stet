// The few SVG elements that the sheets use. Points are in the page's units, with y pointing down.
import markup
import ./outline { Point, Polygon }

pub const ink = "#1d2733"
pub const faint_ink = "#5b6675"

// This can be a file of its own, or go inside an HTML page.
pub fn document(width: F64, height: F64, title: Str, parts: [Html]) -> Html {
  """
    <svg xmlns="http://www.w3.org/2000/svg" width="{width}" height="{height}" viewBox="0 0 {width} {height}" font-family="Helvetica, Arial, sans-serif" stroke-linecap="round" stroke-linejoin="round">
    <title>{title}</title>
    <rect width="{width}" height="{height}" fill="#fff"/>
    {parts}</svg>

    """
}

pub fn group(id: Str, parts: [Html]) -> Html { "<g id=\"{id}\">\n{parts}</g>\n" }

pub fn polygon(corners: [Point], fill: Str) -> Html {
  "<polygon points=\"{coordinates(corners)}\" fill=\"{fill}\"/>\n"
}

// Fills the polygons as one shape, in which a polygon inside another is a hole.
pub fn shape(polygons: [Polygon], fill: Str) -> Html {
  path = polygons.map(polygon => "M{coordinates(polygon)}Z").join("")
  "<path d=\"{path}\" fill=\"{fill}\" fill-rule=\"evenodd\"/>\n"
}

pub fn circle(at: Point, radius: F64, fill: Str) -> Html {
  "<circle cx=\"{number(at.x)}\" cy=\"{number(at.y)}\" r=\"{radius}\" fill=\"{fill}\"/>\n"
}

pub data Pen { color: Str = ink, width: F64 = 2.0, dashes: Str = "none" }

pub fn border(corners: [Point], pen: Pen) -> Html { line(corners + [corners[0]], pen) }

pub fn line(points: [Point], pen: Pen) -> Html {
  "<polyline points=\"{coordinates(points)}\" fill=\"none\" stroke=\"{pen.color}\" stroke-width=\"{pen.width}\" stroke-dasharray=\"{pen.dashes}\"/>\n"
}

pub type Anchor = start | middle | end
pub type Weight = normal | bold

pub data Font { size: F64, color: Str = ink, weight: Weight = :normal, anchor: Anchor = :start }

pub fn text(at: Point, words: Str, font: Font) -> Html {
  "<text x=\"{number(at.x)}\" y=\"{number(at.y)}\" font-size=\"{font.size}\" font-weight=\"{font.weight}\" text-anchor=\"{font.anchor}\" fill=\"{font.color}\">{words}</text>\n"
}

fn coordinates(points: [Point]) -> Text {
  points.map(point => "{number(point.x)},{number(point.y)}").join(" ")
}

fn number(value: F64) -> Text { value.to_fixed(2) }
