// The few SVG shapes that the pictures are made of.
import markup

pub table Anchor {
  start
  middle
  end
}

// A line or an outline. `path` is in SVG's path language.
pub fn stroke(path: Str, width: F64) -> Html {
  "<path d='{path}' fill='none' stroke='currentColor' stroke-width='{width}'/>"
}

pub fn dashes(path: Str, width: F64) -> Html {
  "<path d='{path}' fill='none' stroke='currentColor' stroke-width='{width}' stroke-dasharray='3 3'/>"
}

pub fn solid(path: Str) -> Html { "<path d='{path}' fill='currentColor'/>" }

// A rectangle between two corners, which is white inside unless it's filled.
pub fn block(x1: Int, y1: Int, x2: Int, y2: Int, is_filled: Bool) -> Html {
  fill = if is_filled { "currentColor" } else { "white" }
  "<path d='M{x1} {y1}H{x2}V{y2}H{x1}Z' fill='{fill}' stroke='currentColor' stroke-width='1.5'/>"
}

pub fn dot(x: Int, y: Int, radius: F64) -> Html {
  "<circle cx='{x}' cy='{y}' r='{radius}' fill='currentColor'/>"
}

pub fn label(x: Int, y: Int, anchor: Anchor, text: Str) -> Html {
  "<text x='{x}' y='{y}' text-anchor='{anchor.name}' fill='currentColor'>{text}</text>"
}

pub fn bold_label(x: Int, y: Int, anchor: Anchor, text: Str, size: Int = 11) -> Html {
  "<text x='{x}' y='{y}' text-anchor='{anchor.name}' fill='currentColor' font-weight='bold' font-size='{size}'>{text}</text>"
}

// The shapes of one thing, in one color. A browser shows the title when the pointer is over it.
pub fn group(class: Str, color: Literal, title: Str, shapes: [Html]) -> Html {
  "<g class='{class}' color='{color}'><title>{title}</title>{Html.join(shapes)}</g>\n"
}

pub fn moved(class: Str, x: Int, y: Int, content: Html) -> Html {
  "<g class='{class}' transform='translate({x} {y})'>\n{content}</g>\n"
}

pub fn document(width: Int, height: Int, content: Html) -> Text {
  page: Html = """
    <svg xmlns='http://www.w3.org/2000/svg' width='{width}' height='{height}' viewBox='0 0 {width} {height}' font-family='DejaVu Sans Mono, Menlo, Consolas, monospace' font-size='11' stroke-linejoin='round'>
    <rect width='{width}' height='{height}' fill='white'/>
    {content}</svg>

    """
  page.xml()
}
