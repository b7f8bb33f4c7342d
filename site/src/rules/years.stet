// The years that a person can ask to go to. They count from 1, where a date's count from 0.
import ./dates { Date, first_date }

// A jump can go this far on any hill.
pub const years_in_reach = 2_000

pub table Refusal | reason: Str {
  blank           | "No year is given."
  not_whole       | "That isn't a whole number."
  too_early       | "That's before the hill was first plowed."
  too_late        | "That's too far ahead."
}

// Where the year that's been typed begins. It may have commas, as the page writes it.
pub fn start_of(typed: Str, last_year: Size) -> Date {
  claim if succeeds { first_date <= result and result.year < last_year }
  claim if succeeds { result == first_date or result.tick == 0 }

  text = typed.trim()
  if text.is_empty() { fail Refusal.blank }
  if text.bytes.all(byte => byte.is_digit()) and text.to_int() is none { fail Refusal.too_late }
  year = text.replace(",", "").to_int() else fail Refusal.not_whole
  if text.has(',') and text != year.with_commas() { fail Refusal.not_whole }
  if year < 1 { fail Refusal.too_early }
  if year > last_year { fail Refusal.too_late }
  max(Date(year - 1, 0), first_date)
}
