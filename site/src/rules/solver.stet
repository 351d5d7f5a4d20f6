// Finds the one rate at which some payments are worth a given value.

// `wait` is in whatever unit of time the rate is for.
pub data Term { wait: F64, amount: F64 }

const max_rounds = 60

pub fn value_at_rate(terms: [Term], rate: F64) -> F64 {
  terms.sum(term => term.amount * (-rate * term.wait).exp())
}

// Returns a continuously compounded rate, or none if there's no such rate. No amount may be
// negative.
pub fn rate_for_value(terms: [Term], value: F64) -> F64? { rate_for_log_value(terms, value.ln()) }

// This is Newton's method on the logarithm of the value. That's convex and nearly straight, so it
// closes in from any start in a few rounds, for negative rates too. Each round doubles the digits
// that are right, so the one after a small miss is as exact as a float can be.
pub fn rate_for_log_value(terms: [Term], log_value: F64) -> F64? {
  paying = terms.filter(term => term.amount > 0.0)
  var rate = 0.0
  for _ in 0..max_rounds {
    (log_reached, mean_wait) = log_value_and_mean_wait(paying, rate)
    miss = log_reached - log_value
    rate += miss / mean_wait
    if not rate.is_finite() { return none }

    // The floats around a vast logarithm are more than 1e-10 apart.
    if miss.abs() < 1e-10 + 1e-15 * log_value.abs() { return rate }
  }

  none
}

// The largest growth is taken out before adding up, so that even an absurd rate doesn't overflow.
fn log_value_and_mean_wait(terms: [Term], rate: F64) -> (F64, F64) {
  var largest = -F64.infinity(), total = 0.0, weighted_waits = 0.0
  for term in terms { largest = max(largest, -rate * term.wait) }
  for term in terms {
    scaled = term.amount * (-rate * term.wait - largest).exp()
    total += scaled
    weighted_waits += scaled * term.wait
  }

  (largest + total.ln(), weighted_waits / total)
}

test "a single payment's rate is the logarithm of its growth" {
  rate = rate_for_value([Term { wait: 2.0, amount: 100.0 }], 90.0) else panic("there's a rate")
  expect rate.is_near(0.05268025782891315, 1e-15)
}

test "no rate makes payments worthless, or worth less than that" {
  value = each(0.0, -5.0)
  expect rate_for_value([Term { wait: 1.0, amount: 100.0 }], value) is none
}

test "the rate is found however far it is from zero" {
  value = each(0.001, 50.0, 250.0, 9999.0)
  terms = List.filled_by(60, i => Term { wait: F64(i) / 2.0 + 0.003, amount: 2.5 })
    + [Term { wait: 29.503, amount: 100.0 }]
  rate = rate_for_value(terms, value) else panic("there's a rate")
  expect value_at_rate(terms, rate).is_near(value, 1e-10)
}
