// Draws the booked journey and the real one on one clock, so that a delay is the gap between them.
import ../interview/reading { Reading }
import ../interview/trip { Trip }
import ../words/figures
import ./chart_layout { Mark, Scale, Segment, lay_out, nights }

const row_height = 84
const band_height = 16

fn y_of(row: Int) -> Int { 20 + row * row_height }

pub view Chart(answers: Trip, journey: Reading) {
  if journey.booked.is_empty() { return }

  layout = lay_out(answers, journey)
  (scale, bottom) = (layout.scale(), y_of(layout.rows.size - 1))

  <figure class="chart">
    <ol class="stops">
      for i, row in layout.rows key i {
        <li style.top="{y_of(i) - 2}px">
          <b>{row.name}</b>
          if row.note is some(note) { <small>{note}</small> }
        </li>
      }
    </ol>
    <svg
      width="100%"
      height={bottom + 56}
      role="img"
      aria-label="The booked and the real journey, over time"
    >
      for i, row in layout.rows key i { <Band scale={scale} zone={row.zone} y={y_of(i)}/> }
      for i, segment in layout.segments key i { <Line segment={segment} scale={scale}/> }
      for i, mark in layout.marks key i { <Time mark={mark} scale={scale}/> }
      for i, lost in layout.lost key i {
        <text class="lost" x="{scale.x(lost.0)}%" y={y_of(lost.1) + 6}>"✕"</text>
      }
      if journey.legs.last() is some(last)
          and last.arrived is some(arrived)
          and last.minutes_late() is some(minutes)
          and minutes > 0 {
        <Bracket
          start={scale.x(last.due_in)}
          end={scale.x(arrived)}
          y={bottom + 27}
          minutes={minutes}
        />
      }
    </svg>
    <figcaption>
      <span class="key key-booked">"Booked"</span>
      <span class="key key-travel">"Traveled"</span>
      <span class="key key-decisive">"The delay that mattered"</span>
      <span class="key key-night">"Local night"</span>
      <span><b class="lost">"✕"</b>" Missed or canceled"</span>
    </figcaption>
  </figure>
}

view Band(scale: Scale, zone: Str, y: Int) {
  <rect class="day" x="0" y={y} width="100%" height={band_height}/>
  for i, night in nights(scale, zone) key i {
    <rect
      class="night"
      x="{night.start}%"
      y={y}
      width="{night.end - night.start}%"
      height={band_height}
    />
    if 0.0 < night.midnight < 92.0 {
      <rect class="midnight" x="{night.midnight}%" y={y} width="1" height={band_height}/>
      <text class="weekday" x="{night.midnight}%" dx="4" y={y + 13}>{night.weekday}</text>
    }
  }
}

view Line(segment: Segment, scale: Scale) {
  <line
    class="line-{segment.stroke.name}"
    class.decisive={segment.is_decisive}
    x1="{scale.x(segment.start)}%"
    y1={y_of(segment.start_row)}
    x2="{scale.x(segment.end)}%"
    y2={y_of(segment.end_row)}
  />
}

view Time(mark: Mark, scale: Scale) {
  (x, y, is_below) = (scale.x(mark.when), y_of(mark.row), mark.event != :arrival)

  <g
    class="time"
    class.real={mark.is_real}
    class.departure={is_below}
    class.given-up={mark.event == :giving_up}
  >
    <circle cx="{x}%" cy={y} r="3.5"/>
    <text x="{x}%" y={if is_below { y + band_height + 14 } else { y - 9 }}>
      if mark.event == :giving_up { "gave up " }
      {figures.hour(mark.when)}
    </text>
  </g>
}

view Bracket(start: F64, end: F64, y: Int, minutes: Int) {
  <g class="bracket">
    <line x1="{start}%" x2="{end}%" y1={y} y2={y}/>
    <line x1="{start}%" x2="{start}%" y1={y - 5} y2={y + 5}/>
    <line x1="{end}%" x2="{end}%" y1={y - 5} y2={y + 5}/>
    <text x="{end}%" y={y + 22}>{figures.lateness(minutes)}</text>
  </g>
}
