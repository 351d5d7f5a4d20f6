// Traces sharp kinks in the forward rates back to the quotes that most likely cause them.
//
// One wrong price pushes its own segment one way and the next segment the other, so the rates that
// look odd aren't enough to say which quote is at fault. The quote to doubt is the one without
// which the curve is smoothest.
import ./curve { Curve, Segment }
import ./sheet { Sheet }

// `kink` is how far a forward rate stood out, and `fair_price` is the bond's clean price on the
// curve that the undoubted bonds make.
pub data Doubt { bond_id: Int, kink: F64, fair_price: F64 }

// Each doubt takes three more curves to find, and more than a few can't be looked into at once.
pub const max_doubts = 5

// `built` is the sheet's own curve.
pub fn doubts_of(sheet: Sheet, built: Curve) -> List<Doubt> {
  find_doubts(built, F64(sheet.kink_limit_bp) / 10_000.0)
}

// Lists the doubtful quotes, from the sharpest kink down to the last that's over `limit`.
pub fn find_doubts(curve: Curve, limit: F64) -> List<Doubt> {
  claim result.size <= 5 and every doubt in result { not (doubt.kink <= limit) }
  claim if curve.segments.size < 3 { result.is_empty() }

  var trusted = curve, blamed = List<(Segment, F64)>()
  while blamed.size < max_doubts {
    (position, kink) = sharpest_kink(trusted.segments) else break
    if kink <= limit { break }
    culprit = likeliest_culprit(trusted, position)
    blamed.push((trusted.segments[culprit], kink))
    trusted = without(trusted, culprit)
  }

  blamed.map(((segment, kink)) => Doubt {
    bond_id: segment.bond.id,
    kink,
    fair_price: trusted.clean_price(segment.bond),
  })
}

// No rate comes after the longest bond's, so the prices can't settle which of the two longest is
// wrong. If a doubt is about one of them, this is the other's id, unless that's doubted too.
pub fn other_suspect(curve: Curve, doubts: [Doubt], doubt: Doubt) -> Int? {
  ids = curve.segments[max(0, curve.segments.size - 2)..].map(segment => segment.bond.id)
  if not ids.has(doubt.bond_id) { return none }
  ids.filter(id => not doubts.any(other => other.bond_id == id)).first()
}

fn sharpest_kink(segments: [Segment]) -> (Int, F64)? {
  sizes = kinks(segments)
  List
    .filled_by(sizes.size, position => (position, sizes[position]))
    .max_by(((_, kink)) => kink.ordered_bits())
}

// With fewer than three rates, there's no telling a kink from a slope.
fn kinks(segments: [Segment]) -> List<F64> {
  if segments.size < 3 { return [] }
  List.filled_by(segments.size, position => kink_at(segments, position))
}

// How far a segment's rate lies outside the range of its two neighbors. A steady climb has no
// kinks, however steep it is. The first and last segments have one neighbor, so the trend of the
// two beside them stands in for the other.
fn kink_at(segments: [Segment], position: Int) -> F64 {
  (own, last) = (segments[position], segments.size - 1)
  (one, other) = if position == 0 {
    (segments[1].forward, trend(segments[2], segments[1], own))
  } else if position == last {
    (segments[last - 1].forward, trend(segments[last - 2], segments[last - 1], own))
  } else {
    (segments[position - 1].forward, segments[position + 1].forward)
  }

  max(0.0, max(own.forward - max(one, other), min(one, other) - own.forward))
}

// The rate that `target` would have on a straight line through the middles of two other segments.
fn trend(far: Segment, near: Segment, target: Segment) -> F64 {
  slope = (near.forward - far.forward) / (middle(near) - middle(far))
  near.forward + slope * (middle(target) - middle(near))
}

fn middle(segment: Segment) -> F64 { F64(segment.start_day + segment.end_day()) / 2.0 }

fn likeliest_culprit(curve: Curve, position: Int) -> Int {
  suspects = [position, position - 1, position + 1].filter(at => 0 <= at < curve.segments.size)
  suspects.min_by(at => roughness(without(curve, at)).ordered_bits())
    else panic("the kink's own bond is always a suspect")
}

fn without(curve: Curve, position: Int) -> Curve {
  var bonds = curve.bonds()
  bonds.remove(position)
  Curve(bonds)
}

// The sum of all the steps up and down, and of the kinks that are left. Steps alone would favor a
// curve whose honest climb is canceled by a wrong quote.
fn roughness(curve: Curve) -> F64 {
  var total = kinks(curve.segments).sum()
  for i in 1..curve.segments.size {
    total += (curve.segments[i].forward - curve.segments[i - 1].forward).abs()
  }

  total
}
