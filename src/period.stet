// The stretch of time that a download asks for.
import error
import sql
import time
import server/http

// An end that's none is open.
pub data Period { from: Moment?, to: Moment? }

pub fn Period.is_all_time(self) -> Bool { @from is none and @to is none }

pub fn Period.has(self, taken_at: Moment) -> Bool {
  if @from is some(from) and taken_at < from { return false }
  if @to is some(to) and taken_at >= to { return false }
  true
}

// The same test, of a row's `taken_at`.
pub fn taken_in(period: Period) -> sql.Fragment<Period> {
  """
    taken_at >= coalesce({period.from}::timestamptz, '-infinity')
      and taken_at < coalesce({period.to}::timestamptz, 'infinity')
    """
}

// An empty value is refused, or a script's unset variable would fetch the whole log.
pub data Asked { from: Text?, to: Text? }
pub Asked is http.Query { null_is_none = false }

pub fn Asked.period(self) -> Period {
  // An end is only open if it was left out, and a period is never backward or of no length.
  claim if succeeds {
    (result.from is none, result.to is none) == (@from is none, @to is none)
  }

  claim if succeeds and result.from is some(start) and result.to is some(end) { start < end }

  from = @from.map(text => read_end("from", text))
  to = @to.map(text => read_end("to", text))
  if from is some(start) and to is some(end) and end <= start {
    fail error.with_field(error.bad_request("to: must be later than from"), "to")
  }

  Period { from, to }
}

fn read_end(field: Str, text: Str) -> Moment {
  error.check_field(
    field,
    parse_time(text),
    "must be a time such as 2027-03-01T00:00:00Z or 2027-03-01T01:00:00%2B01:00",
  )
}

// `time.parse` takes more forms than the log writes, and would drop a seventh decimal place.
fn parse_time(text: Str) -> Moment? {
  shape = text.bytes.map(byte => if byte.is_digit() { '0' } else { byte })
  rest = try shape.strip_prefix("0000-00-00T00:00:00")
  places =
    try (rest.strip_suffix("Z") else rest.strip_suffix("+00:00") else rest.strip_suffix("-00:00"))
  is_leap_second = text.contains(":60")
  if is_leap_second or not ".000000".bytes.starts_with(places) { return none }
  time.parse(text)
}

// ## The rule as README.md words it, which shares no code with `has`

pub spec fn is_in(period: Period, taken_at: Moment) -> Bool {
  (if period.from is some(from) { from.micros() <= taken_at.micros() } else { true })
    and (if period.to is some(to) { taken_at.micros() < to.micros() } else { true })
}

// Periods that meet, as months do, share no moment and lose none between them.
pub proof fn periods_meet_exactly(from: Moment, cut: Moment, to: Moment, taken_at: Moment) {
  require from < cut < to

  spec is_earlier = Period { from, to: cut }.has(taken_at)
  spec is_later = Period { from: cut, to }.has(taken_at)
  claim not (is_earlier and is_later)
  claim (is_earlier or is_later) == Period { from, to }.has(taken_at)
}
