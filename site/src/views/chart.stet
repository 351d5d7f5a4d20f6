// The picture of the curve. Everything in it is placed in percent, so it fits any width while its
// words keep their size.
import ../figures
import ../plot { Frame }
import ../rules/curve { Curve, Segment }
import ../worksheet
import ./bond_grid
import ./probe
import ./replay

pub view Chart() {
  live curve = replay.curve
  live frame = Frame.around(worksheet.curve)

  <ul class="legend">
    <li class="forward">"Forward rate"</li>
    <li class="zero">"Zero rate"</li>
    if worksheet.earlier_curve is not none { <li class="earlier">"Before it last moved"</li> }
  </ul>
  <div class="chart">
    <svg
      role="slider"
      tabindex="0"
      aria-label="Date on the curve"
      aria-valuemin="0"
      aria-valuemax={@frame.last_day}
      aria-valuenow={probe.day}
      aria-valuetext={worksheet.date_text(probe.day)}
      on.keydown={step_to_maturity(event)}
      on.pointermove={probe.move_to(@frame.day_at(event.x / event.width))}
      on.click={select_bond_on(@frame.day_at(event.x / event.width))}
    >
      <Axes frame={@frame}/>
      for segment in @curve.segments key segment.bond.id {
        if segment.bond.id == replay.row { <Band frame={@frame} segment={segment}/> }
      }
      <Lines frame={@frame} curve={@curve}/>
      for segment in @curve.segments key segment.bond.id {
        <Node frame={@frame} curve={@curve} segment={segment}/>
      }
      if 0 <= probe.day <= @curve.end_day() {
        <Crosshair frame={@frame} curve={@curve} day={probe.day}/>
      }
      for rank, doubt in worksheet.doubts key doubt.bond_id {
        <Flag frame={@frame} curve={@curve} bond_id={doubt.bond_id} is_named={rank == 0}/>
      }
    </svg>
  </div>
}

fn select_bond_on(day: Int) {
  replay.stop()
  probe.move_to(day)
  position = worksheet.curve.position_on(day) else return
  bond_grid.select(worksheet.curve.segments[position].bond.id)
}

fn step_to_maturity(event: KeyEvent) {
  maturities = worksheet.curve.segments.map(segment => segment.end_day())
  target = match event.key {
    "ArrowLeft" => maturities.last_where(day => day < probe.day)
    "ArrowRight" => maturities.first_where(day => day > probe.day)
    else => return
  }

  event.prevent_default()
  if target is some(day) { select_bond_on(day) }
}

view Axes(frame: Frame) {
  for i, tick in frame.rate_ticks() key i {
    <line class="rule" x1="0" x2="100%" y1="{tick.at}%" y2="{tick.at}%"/>
    <text class="rate-tick" x="-8" y="{tick.at}%" dy="4">{tick.label}</text>
  }
  for i, tick in frame.time_ticks() key i {
    <text class="time-tick" x="{tick.at}%" y="100%" dy="18">{tick.label}</text>
  }
}

// Shades the stretch that the bond under the grid's cursor decides.
view Band(frame: Frame, segment: Segment) {
  (left, right) = (frame.x(segment.start_day), frame.x(segment.end_day()))

  <rect class="selected-band" x="{left}%" width="{(right - left).round_to(2)}%" height="100%"/>
}

view Lines(frame: Frame, curve: Curve) {
  <svg viewBox="0 0 100 100" preserveAspectRatio="none">
    if not replay.is_playing and worksheet.earlier_curve is some(earlier) {
      <path class="earlier" d={frame.forward_path(earlier)}/>
    }
    <path class="zero" d={frame.zero_path(curve)}/>
    <path class="forward" d={frame.forward_path(curve)}/>
  </svg>
}

view Node(frame: Frame, curve: Curve, segment: Segment) {
  (day, rate) = (segment.end_day(), curve.zero_rate(segment.end_day()))

  <circle class="node" cx="{frame.x(day)}%" cy="{frame.y(rate)}%" r="3.5">
    <title>"{worksheet.bond_name(segment.bond.id)}: zero rate {figures.rate(rate)}"</title>
  </circle>
}

view Crosshair(frame: Frame, curve: Curve, day: Int) {
  x = frame.x(day)

  <line class="probe-line" x1="{x}%" x2="{x}%" y1="0" y2="100%"/>
  <circle class="probe-dot" cx="{x}%" cy="{frame.y(curve.zero_rate(day))}%" r="3.5"/>
  <circle class="probe-dot" cx="{x}%" cy="{frame.y(curve.forward_rate(day))}%" r="3.5"/>
}

// Marks a doubtful bond's maturity. Only the sharpest is named, since more names would overlap.
view Flag(frame: Frame, curve: Curve, bond_id: Int, is_named: Bool) {
  position = curve.position_of(bond_id) else return
  day = curve.segments[position].end_day()
  (x, y) = (frame.x(day), frame.y(curve.zero_rate(day)))

  <line class="flagpole" x1="{x}%" x2="{x}%" y1="0" y2="{y}%"/>
  <circle class="flagged" cx="{x}%" cy="{y}%" r="5.5"/>
  if is_named {
    <text class="flag" class.leftward={x > 55.0} x="{x}%" dx={if x > 55.0 { -6 } else { 6 }} y="-6">
      "{worksheet.bond_name(bond_id)}?"
    </text>
  }
}
