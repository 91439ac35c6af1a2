// The mail that tells a site's supervisor that a reading has failed, or that an isolation has run
// out of time while it was unproved.
import json { Json }
import smtp
import sql { Row }
import server/db { Tx }
import server/jobs
import server/jobs_sql
import server/mail
import server/owned { Tenant }
import server/row
import ./access
import ./sites { Site }
import ./values { Volts }
import ./verdict { Reason }

const until_sent: jobs.Options = jobs.Options { give_up: :not_ever }

// The address is looked up at each try, so correcting it also mends the mail that's waiting.
data Alert { supervisor_email: Text, subject: Text, text: Text, about: LogLine }

fn Alert.send(self, sender: smtp.Address, idempotency_key: Str) {
  address = smtp.Address.parse(@supervisor_email) else panic("it was parsed as it was set")
  sent = mail.try_send(idempotency_key, smtp.Mail {
    sender: smtp.Mailbox { name: "Voltage Verification Log", address: sender },
    to: [smtp.Mailbox { name: "", address }],
    subject: @subject,
    text: @text,
  })

  // The library would give up on a mail that the relay refuses, and nobody would be told.
  if sent is :give_up(refusal, _) {
    Log.line("the relay refused the mail about {@about}: {refusal}")
    fail jobs.again_in(15m)
  }

  jobs.require_sent(sent)
}

data Isolation is Row { circuit: Text, permit: Text?, ends_at: Moment, was_ever_dead: Bool }

fn find_isolation(site: Tenant, id: Int) -> Isolation {
  row.required(db.one<Isolation>("""
    select circuit, permit, ends_at, exists (
      select 1 from {access.changes_at(site)}
      where isolation_id = {id} and isolation_change.status = 'dead') as was_ever_dead
    from {access.isolations_at(site)} where id = {id}
    """))
}

fn Isolation.title(self) -> Text {
  if @permit is some(permit) { "{@circuit} ({permit})" } else { @circuit }
}

fn Isolation.details(self) -> Text { "Circuit: {@circuit}\nPermit: {@permit else "none"}" }

// ## A failed reading

// Each job is the id of a reading.
data FailedReadings {}
FailedReadings is jobs_sql.Queue<Tenant> { name = "alerts" }

// Call this in the transaction that fails the reading, so that neither is saved without the other.
pub fn queue_failed_reading(edit tx: Tx, site: Tenant, reading_id: Int) {
  FailedReadings {}.add(edit tx, site, "{reading_id}")
}

pub fn send_failed_readings(sender: smtp.Address) {
  FailedReadings {}.run(
    :one_peer,
    (site: Tenant, job: jobs.Job<Text>) => send_failed_reading(sender, site, job),
    mark_told,
    until_sent,
  )
}

data Failure is Row {
  id: Int,
  site: Text,
  supervisor_email: Text,
  meter: Text,
  conductor: Text,
  taken_at: Moment,
  measured_volts: Volts,
  max_dead_volts: Volts,
  window_minutes: Int,
  reason: Reason?,
  test_before_id: Int?,
  test_after_id: Int?,
  isolation_id: Int?,
  counts_for: Int?,
}

// Returns the address that the mail went to.
fn send_failed_reading(sender: smtp.Address, site: Tenant, job: jobs.Job<Text>) -> Text {
  failure = row.required(db.one<Failure>("""
    select reading.*, site.name as site, site.supervisor_email, meter.name as meter
    from {access.readings_at(site)}
    join {access.meters_at(site)} on meter.id = reading.meter_id
    join {access.site_of(site)} on site.id = reading.site_id
    where reading.id = {job.value}::int8
    """))
  failure.alert(site).send(sender, job.idempotency_key)
  failure.supervisor_email
}

fn Failure.alert(self, site: Tenant) -> Alert {
  var subject = "Not proved dead: {@conductor} at {@site}"
  var warning = "", place = "Site: {@site}"
  if @isolation_id is some(id) {
    isolation = find_isolation(site, id)
    place.add("\n{isolation.details()}")

    // It can't become dead after such a reading, so this is as true now as it was then.
    if @counts_for is not none and @reason == some(:voltage_present) and isolation.was_ever_dead {
      subject = "STOP WORK: {isolation.title()} at {@site} shows a voltage on {@conductor}"
      warning = "STOP WORK. This circuit was proved dead, so people may be working on it.\n\n"
    }
  }

  text = warning + @message(site, place)
  Alert { supervisor_email: @supervisor_email, subject, text, about: "reading {@id}" }
}

fn Failure.message(self, site: Tenant, place: Str) -> Text {
  window = @window_minutes.with_noun("minute", "minutes")
  why = match @reason else panic("only a failed reading is queued") {
    :voltage_present => "The meter showed a voltage above the site's limit of {@max_dead_volts} V."
    :no_test_before => "The meter passed no proving test in the {window} before the reading."
    :no_test_after => "The meter passed no proving test in the {window} after the reading."
    :test_failed_before => describe_failed_test(site, @test_before_id, "before")
    :test_failed_after => describe_failed_test(site, @test_after_id, "after")
  }

  """
    An absence-of-voltage reading has failed. Treat the conductor as live until it's proved dead.

    {why}

    {place}
    Conductor: {@conductor}
    Meter: {@meter}
    Measured: {@measured_volts} V
    Taken at: {@taken_at}
    Log entry: {@id}
    """
}

data FailedTest is Row { source: Text, measured_volts: Volts }

fn describe_failed_test(site: Tenant, id: Int?, side: Str) -> Text {
  failed = row.required(db.one<FailedTest>("""
    select source.name as source, measured_volts
    from {access.tests_at(site)} join {access.sources_at(site)} on source.id = source_id
    where proving_test.id = {id}
    """))
  """
    The meter failed a proving test {side} the reading.
    It measured {failed.measured_volts} V on this live source: {failed.source}
    """
}

fn mark_told(site: Tenant, edit tx: Tx, reading_id: Text, address: Text) {
  tx.must_change("""
    update {access.readings_to_mark_told(site)} set told_at = now(), told_email = {address}
    where id = {reading_id}::int8
    """)
}

// ## An isolation that ran out of time

// The points are kept, since one that was waiting for its second test can still be accepted.
pub data Lapse { isolation_id: Int, unproved: List<Text> }
Lapse is Json { is_saved = true }

data Lapses {}

Lapses is jobs_sql.Queue<Tenant> {
  name = "lapses"
  Value = Lapse
}

// Call this in the transaction that closes the isolation.
pub fn queue_lapse(edit tx: Tx, site: Tenant, lapse: Lapse) { Lapses {}.add(edit tx, site, lapse) }

pub fn send_lapses(sender: smtp.Address) {
  Lapses {}.run_calls(
    :one_peer,
    (site: Tenant, job: jobs.Job<Lapse>) => job.value.alert(site).send(sender, job.idempotency_key),
    until_sent,
  )
}

fn Lapse.alert(self, site: Tenant) -> Alert {
  Site { name, supervisor_email, .. } = sites.find_without_tx(site)
  isolation = find_isolation(site, @isolation_id)
  text = """
    An isolation ran out of time while it was unproved. Treat the circuit as live.

    Site: {name}
    {isolation.details()}
    Ended at: {isolation.ends_at}
    Isolation: {@isolation_id}

    These points were unproved:
    {@unproved.join("\n")}
    """
  subject = "Not proved dead in time: {isolation.title()} at {name}"
  Alert { supervisor_email, subject, text, about: "isolation {@isolation_id}" }
}
