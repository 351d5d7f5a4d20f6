// Texts for the tests to enter in each grid's columns.
import ../desk { Table, amount_reason, coupon_reason, date_reason, price_reason }

// The texts that a column takes, and those that it refuses. One that isn't typed in refuses none.
pub data Texts { label: Text, good: List<Text> = ["n/a"], bad: List<Text> = [], reason: Text = "" }

fn date_texts(label: Str) -> Texts {
  Texts {
    label,
    good: ["2030-01-15", "15 Jan 2031", "2/15/56"],
    bad: ["2031-02-30", "soon", "1850-01-15"],
    reason: date_reason,
  }
}

pub fn columns_of(table: Table) -> List<Texts> {
  if table is :payments {
    return [
      Texts { label: "Payment" },
      date_texts("Date"),
      Texts { label: "Amount", good: ["250k", "(4,000)"], bad: ["1,5"], reason: amount_reason },
      Texts { label: "Worth today" },
      Texts { label: "Driven by" },
    ]
  }

  if table is :holdings {
    return [
      date_texts("Maturity"),
      Texts { label: "Coupon", good: ["4 1/4", "0"], bad: ["x", "425"], reason: coupon_reason },
      Texts { label: "Face value", good: ["1m", "(4,000)"], bad: ["lots"], reason: amount_reason },
      Texts { label: "Worth today" },
      Texts { label: "Note" },
    ]
  }

  [
    Texts { label: "Use" },
    date_texts("Maturity"),
    Texts { label: "Coupon", good: ["4 1/4", "0"], bad: ["x", "425"], reason: coupon_reason },
    Texts { label: "Price", good: ["99-16+", "\u{a0}98"], bad: ["n/a", "0"], reason: price_reason },
    Texts { label: "Discount" },
  ]
}
