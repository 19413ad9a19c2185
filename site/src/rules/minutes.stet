// Lengths of time, as a planner types and reads them. They're all counted in whole minutes.

pub const hour = 60
pub const day = 24 * hour

// A length of time that someone entered. No recovery plan looks further ahead than a year.
pub type Minutes = Int where 0 <= it <= 365 * day

pub table Misreading | advice: Str {
  no_unit            | "Add a unit, as in 45 min, 2 h or 1 h 30 min."
  not_a_time         | "Write a time such as 45 min, 2 h or 1 h 30 min."
  part_of_a_minute   | "Use a whole number of minutes."
  too_long           | "That's more than a year."
}

// A plan speaks of "24 h" and "36 h", so days begin only at two of them.
pub fn show(length: Int) -> Text {
  if length == 0 { return "0 min" }

  days = if length >= 2 * day { length / day } else { 0 }
  rest = length - days * day
  parts = [(days, "d"), (rest / hour, "h"), (rest % hour, "min")]
  parts.filter(part => part.0 > 0).map(((count, unit)) => "{count} {unit}").join(" ")
}

type Amount = Decimal(3)

const digits = ascii_set("0123456789.")
const letters = ascii_set_where(c => c is 'a'..='z')
const spaces = ascii_set(" ")

table size_of_unit(word: Str) -> Int? {
  "m" or "min" or "mins" or "minute" or "minutes" => 1
  "h" or "hr" or "hrs" or "hour" or "hours" => hour
  "d" or "day" or "days"                    => day
  "w" or "week" or "weeks"                  => 7 * day
  else                                      => none
}

// Reads a time such as "90 min", "1.5h" or "1 d 6 h". A bare number is refused, since to take
// hours for minutes would make a broken promise look kept.
pub fn parse(typed: Str) -> Minutes {
  text = typed.trim().lower_ascii()
  if text == "0" { return 0 }
  if text.is_empty() { fail Misreading.not_a_time }

  var at = 0, total = 0
  while at < text.size {
    number_end = text.bytes.skip(at, digits)
    amount = Amount.read(text[at..number_end]) else fail Misreading.not_a_time
    unit_start = text.bytes.skip(number_end, spaces)
    if unit_start == text.size { fail Misreading.no_unit }

    unit_end = text.bytes.skip(unit_start, letters)
    unit = size_of_unit(text[unit_start..unit_end]) else fail Misreading.not_a_time
    total += in_minutes(amount, unit)
    at = text.bytes.skip(unit_end, spaces)
  }

  Minutes.of(total) else fail Misreading.too_long
}

fn in_minutes(amount: Amount, unit: Int) -> Minutes {
  thousandths = amount.units.checked_mul(unit) else fail Misreading.too_long
  if thousandths % 1000 != 0 { fail Misreading.part_of_a_minute }
  Minutes.of(thousandths / 1000) else fail Misreading.too_long
}
