// The answer sheet as an SVG picture, to show after the count: the tracks of the birds in each
// confusing moment, and a bar for every second.
import markup
import ./chimney { project }
import ./flight { Flight }
import ./roost { Move }
import ./route { Route }
import ./sheet_writer
import ./timing { clock }
import ./true_counts { Second }

// The layout, in pixels.
const page_width = 1100  // This leaves room for the limit's label after a full minute's bars.
const margin = 40
const cards_top = 196
const card_width = 184
const card_step = 194
const charts_top = 512
const bar_step = 16
const tallest_bar = 120
const chart_height = tallest_bar + 64

const seconds_per_chart = 60

// A track shows this many frames on each side of the bird's arrival at the rim.
const track_frames = 14

// People who are color-blind can tell these apart too.
table color_of(move: Move) -> Str {
  :entry       => "#1d2b4f"
  :false_dive  => "#e08a00"
  :pass_behind => "#3fa7dc"
}

pub fn svg(played: Flight) -> Text {
  proved require played.is_over()

  draw(played, true_counts.seconds(played))
}

fn draw(played: Flight, seconds: [Second]) -> Text {
  moments = true_counts.confusing_moments(seconds)
  cards = List.filled_by(moments.size, index => card(played, moments[index], index))

  limit = played.setup.difficulty.entry_limit
  busiest =
    seconds.map(second => second.apparent_entries()).max() else panic("a clip is never empty")
  scale = Scale { limit, bird_height: F64(tallest_bar) / F64(max(busiest, limit)) }
  var charts = List<Html>()
  for minute in seconds.chunks(seconds_per_chart) {
    charts.push(chart(minute, moments, scale, charts_top + charts.size * chart_height))
  }

  height = charts_top + charts.size * chart_height + 10
  page: Html = """
    <svg xmlns="http://www.w3.org/2000/svg" width="{page_width}" height="{height}"
      viewBox="0 0 {page_width} {height}" font-family="Helvetica, Arial, sans-serif" font-size="13" fill="#222">
    <title>Roost counting practice: answer sheet</title>
    <rect width="{page_width}" height="{height}" fill="#fff"/>
    <text x="{margin}" y="56" font-size="28" font-weight="bold">{sheet_writer.headline(played, seconds)}</text>
    <text x="{margin}" y="82" font-size="15">{sheet_writer.totals(played.setup, seconds)}</text>
    <text x="{margin}" y="103" fill="#666">{sheet_writer.options(played.setup)}</text>
    {legend()}
    <text x="{margin}" y="{cards_top - 14}" font-size="18" font-weight="bold">Most confusing moments</text>
    {cards}
    <text x="{margin}" y="{charts_top - 32}" font-size="18" font-weight="bold">Birds reaching the rim each second</text>
    <text x="{margin}" y="{charts_top - 12}">Only the dark part of a bar went in. The number under a bar is its true entries.</text>
    {charts}
    </svg>
    """
  page.xml() + "\n"
}

fn legend() -> List<Html> {
  labels = [
    (Move.entry, "Went in"),
    (:false_dive, "False dive, not counted"),
    (:pass_behind, "Pass behind, not counted"),
  ]
  List.filled_by(labels.size, index => legend_item(labels[index].0, labels[index].1, index))
}

fn legend_item(move: Move, label: Str, index: Int) -> Html {
  x = margin + index * card_step
  """
    <rect x="{x}" y="125" width="14" height="14" fill="{color_of(move)}"/>
    <text x="{x + 20}" y="137">{label}</text>
    """
}

// The inner picture is measured in centimeters from the chimney's mouth.
fn card(played: Flight, moment: Second, index: Int) -> Html {
  stack = played.setup.chimney.width * 100
  tracks = true_counts.routes_in(played.routes, moment.number).map(route => track(route))
  var lines = List<Html>()
  for row, reason in sheet_writer.reasons(moment) {
    lines.push("<text y='{204 + 16 * row}' fill='#666'>{reason}</text>")
  }

  """
    <g transform="translate({margin + index * card_step} {cards_top})">
    <rect width="{card_width}" height="148" fill="#fdf3e3"/>
    <svg width="{card_width}" height="148" viewBox="-184 -196 368 296">
    <rect x="{(-stack / 2).to_fixed(0)}" width="{stack.to_fixed(0)}" height="100" fill="#d9b3a0"/>
    <g fill="none" stroke-width="2.6" stroke-linecap="round">{tracks}</g>
    </svg>
    <text y="169" font-size="15" font-weight="bold">{index + 1}. At {clock(moment.number)}</text>
    <text y="187">{sheet_writer.verdict(moment)}</text>
    {lines}
    </g>
    """
}

fn track(route: Route) -> Html {
  var points = List<Text>()
  for frame in route.at_rim - track_frames..=min(route.at_rim + track_frames, route.last_frame()) {
    point = project(route.position(frame)) * 100
    points.push("{point.x.to_fixed(0)},{(-point.y).to_fixed(0)}")
  }

  "<polyline points='{points.join(" ")}' stroke='{color_of(route.move)}'/>"
}

// What all of a sheet's charts share.
data Scale { limit: Int, bird_height: F64 }

// Returns the y of a bar's top, where its foot is at 0.
fn Scale.level(self, birds: Int) -> Text { (-F64(birds) * @bird_height).to_fixed(1) }

fn chart(seconds: [Second], moments: [Second], scale: Scale, top: Int) -> Html {
  bars = seconds.map(second => bar(second, moments, scale))
  width = seconds.size * bar_step
  limit = scale.level(scale.limit)
  """
    <g transform="translate({margin} {top + tallest_bar + 22})" font-size="10" text-anchor="middle">
    <path d="M0 0H{width}" stroke="#999"/>
    <path d="M0 {limit}H{width}" stroke="#999" stroke-dasharray="3 3"/>
    <text x="{width + 6}" y="{limit}" dy="3" text-anchor="start" fill="#666">entry limit {scale.limit}</text>
    {bars}
    </g>
    """
}

// The feints are stacked above the entries, so the whole bar is what a fooled counter would see.
fn bar(second: Second, moments: [Second], scale: Scale) -> Html {
  entries = second.count.entries
  var parts = List<Html>(), below = 0
  for (move, birds) in [
    (Move.entry, entries),
    (Move.false_dive, second.distractions.false_dives),
    (Move.pass_behind, second.distractions.passes),
  ] {
    if birds == 0 { continue }
    outline = "M-6 {scale.level(below)}h12V{scale.level(below + birds)}h-12z"
    parts.push("<path d='{outline}' fill='{color_of(move)}'/>")
    below += birds
  }

  if entries > 0 {
    parts.push("<text class='entries' y='13' font-weight='bold'>{entries}</text>")
  }

  if second.number % 5 == 0 {
    parts.push("<text y='28' fill='#666'>{clock(second.number)}</text>")
  }

  if moments.find(second) is some(rank) {
    parts.push("""
      <g transform="translate(0 {scale.level(below)})">
      <circle cy="-11" r="7.5" fill="#b3261e"/><text y="-7.5" fill="#fff">{rank + 1}</text>
      </g>
      """)
  }

  x = (second.number % seconds_per_chart) * bar_step + bar_step / 2
  "<g transform='translate({x} 0)'>{parts}</g>"
}
