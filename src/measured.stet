// A voltage as a meter sent it, with any number of places. The log has three, and so does every
// limit, so all that matters of the rest is whether they're zeros.
import decimal
import format { Writer }
import json { Json }
import ./values { ExactVolts, Volts }
import ./voltage

// The nearest voltages of three places. They're equal if that's just what was sent.
pub type Measured { below: Volts, above: Volts }
  claim 0 <= @above.units - @below.units <= 1

pub Measured is Equal

// This isn't left to FromText, whose reader says that a boolean or a list "must be a string".
pub Measured is Json {
  // One that lies between two voltages is written as their midpoint.
  fn put_to(self, edit out: json.Out, _: format.Levels) {
    out.put_digits(decimal.text(5 * (@below.units + @above.units), 4))
  }

  fn get_from<I: format.Reader of json.In>(edit input: I, _: format.Levels) -> Measured? {
    // A number may be in quotes, but the error for any other kind only suggests a number.
    cases = format.Kind.all.map(kind => if kind is :number | :string { some(0) } else { none })
    _ = try input.case_by_kind(cases, usual: [:number])
    input.read_or_unfit(parse(try input.digits()), "must be a number from -2000000 to 2000000")
  }
}

fn parse(text: Str) -> Measured? {
  _ = try json.Number.of(text)
  written = try decimal.split(text)
  (whole, has_more) = try count_millivolts(written)
  inner = try Volts.of(ExactVolts.units(whole))
  outer = try Volts.of(if has_more { inner + 0.001 } else { inner })
  if written.is_negative { return Measured { below: -outer, above: -inner } }
  Measured { below: inner, above: outer }
}

// Returns how many whole millivolts a number is from zero, and whether it's any further. It's none
// if that's too many for an Int.
fn count_millivolts(written: decimal.Written) -> (Int, Bool)? {
  (digits, scale) = written.significant()
  extra_places = max(-scale - 3, 0)
  if extra_places >= digits.size { return (0, not digits.is_empty()) }

  kept = try digits[..digits.size - extra_places].to_int()
  (try decimal.from_digits(kept, scale + extra_places, 3), extra_places > 0)
}

// These return the voltage to log and to judge.
pub fn Measured.as_reading(self) -> Volts { @away_from(0) }
pub fn Measured.as_test(self, nominal: Volts) -> Volts { @away_from(nominal) }

fn Measured.away_from(self, middle: Volts) -> Volts {
  claim result == @below or result == @above

  if @above > middle { @above } else { @below }
}

// Whatever fraction of millivolts was sent, it gets the verdict of its exact value.
pub proof fn rounding_never_changes_a_verdict(
  sent: Measured,
  numerator: Int,
  denominator: Int,
  nominal: Volts,
  tolerance: Volts,
  max_dead: Volts,
) {
  require denominator > 0
  require sent.stands_for(numerator, denominator)

  claim voltage.shows_dead(sent.as_reading(), max_dead)
    == (-max_dead.units * denominator <= numerator <= max_dead.units * denominator)
  claim voltage.passes(sent.as_test(nominal), nominal, tolerance)
    == ((nominal.units - tolerance.units) * denominator
      <= numerator
      <= (nominal.units + tolerance.units) * denominator)
}

spec fn Measured.stands_for(self, numerator: Int, denominator: Int) -> Bool {
  if @below == @above { return numerator == @below.units * denominator }
  @below.units * denominator < numerator < @above.units * denominator
}
