// How the explanations write numbers.

// Redress is explained with commas, as in "1,010 points", and a tiebreak without, as in
// "1010 points". Clients already get both, so the two have to stay different.
pub type Style = with_commas | without_commas

pub fn Style.number<D: Decimal>(self, value: D) -> Text {
  digits = value.text().without_trailing_zeros()
  match self {
    :with_commas => digits.with_commas()
    :without_commas => digits
  }
}

// A number with its unit, as in "1 point" or "1.5 points".
pub fn Style.amount<D: Decimal>(self, value: D, unit: Str) -> Text {
  shown = @number(value)
  if shown == "1" { "1 {unit}" } else { "{shown} {unit}s" }
}
