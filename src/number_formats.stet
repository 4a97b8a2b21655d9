// How numbers are printed.
import printf

pub fn plain<D: Decimal>(number: D) -> Text { number.text().without_trailing_zeros() }

pub fn scientific(ohms: F64) -> Text { printf.format_double(ohms, 'e', 6) }

// Unlike `with_noun`, this adds no commas, which the numbers beside it don't have either.
pub fn counted(count: Int, noun: Str) -> Text {
  if count == 1 { "1 {noun}" } else { "{count} {noun}s" }
}
