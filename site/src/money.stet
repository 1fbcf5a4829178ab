// How a sum of money is written.
import locale
import ../../src/question_rows { Cost }

pub fn pounds(cost: Cost) -> Text { locale.money(cost, "GBP") }

// `locale` can't show a sum that's too large for a Decimal, so that's written in plain digits.
pub fn pence_as_pounds(pence: i128) -> Text {
  units = Int.of(pence) else return "£{pence / 100}.{Int(pence % 100).zero_pad(2)}"
  pounds(Cost.units(units))
}
