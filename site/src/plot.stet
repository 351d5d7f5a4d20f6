// Where days and rates fall on the chart, in percent of its width and height.
import ./figures
import ./rules/curve { Curve }

// The chart runs from settlement to `last_day`, and from `low` to `high` in lines `step` apart.
pub data Frame { last_day: Int, low: F64, high: F64, step: F64 }

pub data Tick { at: F64, label: Text }

// The least room above and below the rates, which keeps a flat curve from being magnified to noise.
const least_margin = 0.001

// Fits every rate of the curve. Its zero rates are averages of its forward rates, so they fit too.
pub fn Frame.around(curve: Curve) -> Frame {
  var lowest = curve.forward_rate(0), highest = curve.forward_rate(0)
  for segment in curve.segments {
    (lowest, highest) = (min(lowest, segment.forward), max(highest, segment.forward))
  }

  margin = max(least_margin, (highest - lowest) * 0.04)
  step = round_step((highest - lowest + 2.0 * margin) / 6.0)
  Frame {
    last_day: max(1, curve.end_day()),
    low: ((lowest - margin) / step).floor() * step,
    high: ((highest + margin) / step).ceil() * step,
    step,
  }
}

fn round_step(least: F64) -> F64 {
  unit = (10.0).pow(least.log10().floor())
  unit * ([1.0, 2.0, 2.5, 5.0].first_where(times => unit * times >= least) else 10.0)
}

// Time goes by its square root, since bonds crowd at the short end.
pub fn Frame.x(self, day: Int) -> F64 { (100.0 * (F64(day) / F64(@last_day)).sqrt()).round_to(2) }

pub fn Frame.y(self, rate: F64) -> F64 { (100.0 * (@high - rate) / (@high - @low)).round_to(2) }

// The day that's a fraction of the way across.
pub fn Frame.day_at(self, fraction: F64) -> Int {
  across = fraction.clamp(0.0, 1.0)
  (across * across * F64(@last_day)).round().to_int_clamped(1, @last_day)
}

pub fn Frame.rate_ticks(self) -> List<Tick> {
  count = ((@high - @low) / @step).round().to_int_clamped(0, 20)
  List.filled_by(count + 1, i => {
    rate = @low + F64(i) * @step
    Tick {
      at: @y(rate),
      label: "{figures.number(rate * 100.0, if @step < 0.02 { 2 } else { 1 })}%",
    }
  })
}

const tick_months = [1, 3, 6, 12, 24, 60, 120, 240, 360, 600, 900, 1200, 2400]

// Works back from the longest time, and skips a label that would crowd the one after it.
pub fn Frame.time_ticks(self) -> List<Tick> {
  var ticks = List<Tick>()
  for months in reverse tick_months {
    day = months * 1461 / 48
    is_crowded = ticks.first() is some(next) and next.at - @x(day) < 7.0
    if day > @last_day or is_crowded { continue }
    label = if months < 12 { "{months}m" } else { "{months / 12}y" }
    ticks.insert(0, Tick { at: @x(day), label })
  }

  ticks
}

// An SVG path with a level step for each segment.
pub fn Frame.forward_path(self, curve: Curve) -> Text {
  var path = ""
  for segment in curve.segments {
    move = if path.is_empty() { "M0 " } else { " V" }
    path.add("{move}{@y(segment.forward)} H{@x(segment.end_day())}")
  }

  path
}

const zero_points = 160

// An SVG path through the zero rate at each maturity, and at even distances between them.
pub fn Frame.zero_path(self, curve: Curve) -> Text {
  if curve.segments.is_empty() { return "" }
  between = List.filled_by(zero_points, i => @day_at(F64(i) / F64(zero_points)))
  days =
    between.filter(day => day < curve.end_day()) + curve.segments.map(segment => segment.end_day())
  points = days.sorted().map(day => " L{@x(day)} {@y(curve.zero_rate(day))}")
  "M0 {@y(curve.zero_rate(0))}{points.join("")}"
}
