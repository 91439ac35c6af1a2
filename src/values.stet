// The ranges of values that several routes take. Each is checked as a request is read.
import server/owned

// Reads a list's `after` and `limit` from the query string.
pub type Paging = owned.Wanted<100>

pub type Name = Text where is_name(it), "must be one line of 1 to 200 characters"

// Names go into mail and spreadsheets, where a control character could disguise them.
fn is_name(text: Str) -> Bool {
  not text.is_blank()
    and text.char_count() <= 200
    and not text.chars.any(c => c.is_unsafe_to_print())
}

pub type ExactVolts = Decimal(3)

// A direct voltage has a sign. No grid comes near the limit.
pub type Volts = ExactVolts where -2_000_000 <= it <= 2_000_000

pub type WindowMinutes = Int where 1 <= it <= 24 * 60
