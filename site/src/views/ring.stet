// A drawing of a circle of answers. The ideas go clockwise from the top, and each link is numbered.
import ../current
import ../rules/answer { Answer }

// Positions are in hundredths of the drawing's width.
const center = 50.0
const radius = 34.0

// With more ideas than this there's no room for their titles, so they're drawn as dots.
const most_titles = 6

pub view Ring(links: [Answer], pointed_at: Size?) {
  live step = 360.0 / F64(links.size)

  <div class="ring" aria-hidden="true">
    <svg viewBox="0 0 100 100">
      for i, link in links key i {
        <g class="arc" class.new={i == 0} class.cut={pointed_at == i}>
          <Arc from={F64(i) * @step} to={F64(i + 1) * @step} number={i + 1} is_tie={link.is_tie}/>
        </g>
      }
    </svg>
    for i, link in links key i {
      (x, y) = point(F64(i) * @step, radius)
      <span class="stop" style.left="{x}%" style.top="{y}%">
        if links.size <= most_titles { <span>{current.titles[link.first]}</span> }
      </span>
    }
  </div>
}

view Arc(from: F64, to: F64, number: Int, is_tie: Bool) {
  middle = (from + to) / 2.0
  (start, end) = (point(from, radius), point(to, radius))
  label = point(middle, radius + 7.5)

  <path d="M {start.0} {start.1} A {radius} {radius} 0 0 1 {end.0} {end.1}"/>
  <g transform="rotate({middle} {center} {center}) translate({center} {center - radius})">
    if is_tie {
      <circle r="3.2"/>
      <path class="level" transform="rotate({-middle})" d="M -1.7 -0.9 h 3.4 M -1.7 0.9 h 3.4"/>
    } else {
      <path class="arrow" d="M -1.6 -1.9 L 2 0 L -1.6 1.9 Z"/>
    }
  </g>
  <text x={label.0} y={label.1}>"{number}"</text>
}

fn point(degrees: F64, distance: F64) -> (F64, F64) {
  angle = degrees.to_radians()
  (rounded(center + distance * angle.sin()), rounded(center - distance * angle.cos()))
}

fn rounded(position: F64) -> F64 { (position * 10.0).round() / 10.0 }
