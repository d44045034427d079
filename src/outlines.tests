// Works out where the poster's texts, bars and badges lie on its page, from the SVG alone.

pub type Kind = text | bar | badge

// `name` is a text's words, or a shape's tag.
pub data Outline { kind: Kind, name: Text, left: F64, top: F64, right: F64, bottom: F64 }

pub fn Outline.overlaps(self, other: Outline) -> Bool {
  @left < other.right and other.left < @right and @top < other.bottom and other.top < @bottom
}

pub fn Outline.is_within(self, width: F64, height: F64) -> Bool {
  0.0 <= @left and @right <= width and 0.0 <= @top and @bottom <= height
}

// What an element takes from the groups around it.
data Context { x: F64, y: F64, font_size: F64, anchor: Text }

fn attribute(tag: Str, name: Str) -> Text? {
  rest = try tag.replace("'", `"`).cut_text(" {name}=\"").1.map(after => "{after}")
  "{rest.cut('"').0}"
}

fn number(text: Str) -> F64 { text.to_float() else panic("that isn't a number") }

fn number_of(tag: Str, name: Str, default: F64 = 0.0) -> F64 {
  number(attribute(tag, name) else return default)
}

fn Context.inside(self, tag: Str) -> Context {
  moved = attribute(tag, "transform") else "translate(0 0)"
  [x, y] = moved.trim_prefix("translate(").trim_suffix(")").words().map(word => number(word))
    else panic("a transform only moves")
  Context {
    x: @x + x,
    y: @y + y,
    font_size: number_of(tag, "font-size", @font_size),
    anchor: attribute(tag, "text-anchor") else @anchor,
  }
}

// A character's width in ems, which is no less than in Helvetica or Arial.
table width_of(character: u8) -> F64 {
  ' ' or ',' or '.' or ':' or '-' or '(' or ')' => 0.34
  'f' or 'i' or 'j' or 'l' or 'r' or 't' => 0.34
  'm' or 'w' or 'A'..='Z'                => 0.95
  else                                   => 0.56
}

fn text_outline(tag: Str, words: Str, at: Context) -> Outline {
  var width = 0.0
  for character in words.bytes { width += width_of(character) * at.font_size }
  if attribute(tag, "font-weight") == "bold" { width *= 1.15 }

  before = match at.anchor {
    "start" => 0.0
    "middle" => width / 2
    else => width
  }

  left = at.x + number_of(tag, "x") - before
  baseline = at.y + number_of(tag, "y") + number_of(tag, "dy")
  (top, bottom) = (baseline - 0.92 * at.font_size, baseline + 0.22 * at.font_size)
  Outline { kind: :text, name: words, left, top, right: left + width, bottom }
}

// A part of a bar is drawn as "M{left} {foot}h{width}V{top}h-{width}z".
fn bar_outline(tag: Str, at: Context) -> Outline {
  path = attribute(tag, "d") else panic("a path has an outline")
  [left, foot, width, top, _] = path.split_in(ascii_set("M hVz"))
      .filter_map(part => part.to_float())
    else panic("a bar is a rectangle")
  x = at.x + left
  Outline { kind: :bar, name: tag, left: x, top: at.y + top, right: x + width, bottom: at.y + foot }
}

fn badge_outline(tag: Str, at: Context) -> Outline {
  (x, y, r) = (at.x + number_of(tag, "cx"), at.y + number_of(tag, "cy"), number_of(tag, "r"))
  Outline { kind: :badge, name: tag, left: x - r, top: y - r, right: x + r, bottom: y + r }
}

// Returns them in the order in which they're drawn.
pub fn on_page(page: Str) -> List<Outline> {
  var found = List<Outline>()
  var groups: List<Context> = [Context { x: 0, y: 0, font_size: 16, anchor: "start" }]
  for element in page.split('<') {
    (tag, some(words)) = element.cut('>') else continue
    at = (groups.last() else panic("every group that's closed was opened")).inside(tag)
    match tag.cut(' ').0 {
      "g" | "svg" => groups.push(at)
      "/g" | "/svg" => { _ = groups.pop() }
      "text" => found.push(text_outline(tag, words, at))
      "path" if attribute(tag, "fill") is not none => found.push(bar_outline(tag, at))
      "circle" => found.push(badge_outline(tag, at))
      else => {}
    }
  }

  found
}
