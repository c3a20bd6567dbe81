// Draws the booked journey and the real one on one clock, so that a delay is the gap between them.
import ../interview/trip { Trip }
import ../rules/charter { Charter }
import ../rules/clock { When }
import ../rules/journey { Leg }
import ../words/figures
import ./chart_layout { Scale, nights, scale_for, segments }

const row_height = 84
const band_height = 16

fn y_of(stop: Int) -> Int { 20 + stop * row_height }

pub view Chart(answers: Trip, legs: List<Leg>) {
  last = legs.last() else return
  scale = scale_for(legs)

  <figure class="chart">
    <ol class="stops">
      for stop in 0..=legs.size { <StopName legs={legs} stop={stop}/> }
    </ol>
    <svg
      width="100%"
      height={y_of(legs.size) + 56}
      role="img"
      aria-label="The booked and the real journey, over time"
    >
      for stop in 0..=legs.size {
        zone = answers.legs.get(stop)?.from.zone else answers.legs.last()?.to.zone else ""
        <Band scale={scale} zone={zone} y={y_of(stop)}/>
      }
      for stop in 0..legs.size {
        <Lines legs={legs} terms={answers.terms()} stop={stop} scale={scale}/>
      }
      for stop, leg in legs key stop { <Marks leg={leg} stop={stop} scale={scale}/> }
      if last.arrived is some(arrived) and last.minutes_late() is some(minutes) and minutes > 0 {
        <Bracket
          start={scale.x(last.due_in)}
          end={scale.x(arrived)}
          y={y_of(legs.size) + 27}
          minutes={minutes}
        />
      }
    </svg>
    <figcaption>
      <span class="key key-booked">"Booked"</span>
      <span class="key key-travel">"Traveled"</span>
      <span class="key key-decisive">"The delay that mattered"</span>
      <span class="key key-night">"Local night"</span>
      <span><b class="lost">"✕"</b>" Missed or canceled"</span>
    </figcaption>
  </figure>
}

view StopName(legs: List<Leg>, stop: Int) {
  inbound: read Leg? = legs.get(stop - 1)
  onward: read Leg? = legs.get(stop)

  <li style.top="{y_of(stop) - 2}px">
    <b>{inbound?.to else onward?.from else ""}</b>
    if onward is some(leg) and stop > 0 and leg.link != :together { <small>"new booking"</small> }
  </li>
}

view Band(scale: Scale, zone: Str, y: Int) {
  <rect class="day" x="0" y={y} width="100%" height={band_height}/>
  for i, night in nights(scale, zone) key i {
    <rect
      class="night"
      x="{night.start}%"
      y={y}
      width="{night.end - night.start}%"
      height={band_height}
    />
    if 0.0 < night.midnight < 92.0 {
      <rect class="midnight" x="{night.midnight}%" y={y} width="1" height={band_height}/>
      <text class="weekday" x="{night.midnight}%" dx="4" y={y + 13}>{night.weekday}</text>
    }
  }
}

view Lines(legs: List<Leg>, terms: Charter, stop: Size, scale: Scale) {
  for i, segment in segments(legs, stop, terms) key i {
    <line
      class="line-{segment.stroke.name}"
      class.decisive={segment.is_decisive and segment.stroke is :wait | :travel}
      x1="{scale.x(segment.start)}%"
      y1={y_of(segment.start_stop)}
      x2="{scale.x(segment.end)}%"
      y2={y_of(segment.end_stop)}
    />
  }
}

// A leg is labeled with its booked times until its real ones are known.
view Marks(leg: Leg, stop: Int, scale: Scale) {
  <Time
    when={leg.left else leg.due_out}
    is_real={leg.left is not none}
    is_departure={true}
    y={y_of(stop)}
    scale={scale}
  />
  <Time
    when={leg.arrived else leg.due_in}
    is_real={leg.arrived is not none}
    is_departure={false}
    y={y_of(stop + 1)}
    scale={scale}
  />
  if leg.fate.is_rerouted() {
    <text class="lost" x="{scale.x(leg.due_out)}%" y={y_of(stop) + 6}>"✕"</text>
  }
}

view Time(when: When, is_real: Bool, is_departure: Bool, y: Int, scale: Scale) {
  <g class="time" class.real={is_real} class.departure={is_departure}>
    <circle cx="{scale.x(when)}%" cy={y} r="3.5"/>
    <text x="{scale.x(when)}%" y={if is_departure { y + band_height + 14 } else { y - 9 }}>
      {figures.hour(when)}
    </text>
  </g>
}

view Bracket(start: F64, end: F64, y: Int, minutes: Int) {
  <g class="bracket">
    <line x1="{start}%" x2="{end}%" y1={y} y2={y}/>
    <line x1="{start}%" x2="{start}%" y1={y - 5} y2={y + 5}/>
    <line x1="{end}%" x2="{end}%" y1={y - 5} y2={y + 5}/>
    <text x="{end}%" y={y + 22}>{figures.lateness(minutes)}</text>
  </g>
}
