// The mail that tells a site's supervisor that a reading has failed.
import smtp
import sql { Row }
import server/db { Tx }
import server/jobs
import server/jobs_sql
import server/mail
import server/owned { Tenant }
import server/row
import ./access
import ./values { Volts }
import ./verdict { Reason }

// Each job is the id of a reading.
data Alerts {}
Alerts is jobs_sql.Queue<Tenant> { name = "alerts" }

// Call this in the transaction that fails the reading, so that neither is saved without the other.
pub fn queue(edit tx: Tx, site: Tenant, reading_id: Int) {
  Alerts {}.add(edit tx, site, "{reading_id}")
}

pub fn send_queued(sender: smtp.Address) {
  Alerts {}.run(
    :one_peer,
    (site: Tenant, job: jobs.Job<Text>) => send(sender, site, job),
    mark_told,
    jobs.Options { give_up: :not_ever },
  )
}

data Failure is Row {
  id: Int,
  site: Text,
  supervisor_email: Text,
  meter: Text,
  conductor: Text,
  taken_at: Moment,
  measured_volts: Volts,
  max_dead_volts: Volts,
  window_minutes: Int,
  reason: Reason?,
  test_before_id: Int?,
  test_after_id: Int?,
}

// Returns the address that the mail went to. That's looked up at each try, so correcting it also
// mends the mail that's waiting.
fn send(sender: smtp.Address, site: Tenant, job: jobs.Job<Text>) -> Text {
  failure = row.required(db.one<Failure>("""
    select reading.*, site.name as site, site.supervisor_email, meter.name as meter
    from {access.readings_at(site)}
    join {access.meters_at(site)} on meter.id = reading.meter_id
    join {access.site_of(site)} on site.id = reading.site_id
    where reading.id = {job.value}::int8
    """))
  address = smtp.Address.parse(failure.supervisor_email) else panic("it was parsed as it was set")
  sent = mail.try_send(job.idempotency_key, smtp.Mail {
    sender: smtp.Mailbox { name: "Voltage Verification Log", address: sender },
    to: [smtp.Mailbox { name: "", address }],
    subject: "Not proved dead: {failure.conductor} at {failure.site}",
    text: failure.message(site),
  })

  // The library would give up on a mail that the relay refuses, and nobody would be told.
  if sent is :give_up(refusal, _) {
    Log.line("the relay refused the mail about reading {failure.id}: {refusal}")
    fail jobs.again_in(15m)
  }

  jobs.require_sent(sent)
  failure.supervisor_email
}

fn Failure.message(self, site: Tenant) -> Text {
  window = @window_minutes.with_noun("minute", "minutes")
  why = match @reason else panic("only a failed reading is queued") {
    :voltage_present => "The meter showed a voltage above the site's limit of {@max_dead_volts} V."
    :no_test_before => "The meter passed no proving test in the {window} before the reading."
    :no_test_after => "The meter passed no proving test in the {window} after the reading."
    :test_failed_before => describe_failed_test(site, @test_before_id, "before")
    :test_failed_after => describe_failed_test(site, @test_after_id, "after")
  }

  """
    An absence-of-voltage reading has failed. Treat the conductor as live until it's proved dead.

    {why}

    Site: {@site}
    Conductor: {@conductor}
    Meter: {@meter}
    Measured: {@measured_volts} V
    Taken at: {@taken_at}
    Log entry: {@id}
    """
}

data FailedTest is Row { source: Text, measured_volts: Volts }

fn describe_failed_test(site: Tenant, id: Int?, side: Str) -> Text {
  failed = row.required(db.one<FailedTest>("""
    select source.name as source, measured_volts
    from {access.tests_at(site)} join {access.sources_at(site)} on source.id = source_id
    where proving_test.id = {id}
    """))
  """
    The meter failed a proving test {side} the reading.
    It measured {failed.measured_volts} V on this live source: {failed.source}
    """
}

fn mark_told(site: Tenant, edit tx: Tx, reading_id: Text, address: Text) {
  tx.must_change("""
    update {access.readings_to_settle(site)} set told_at = now(), told_email = {address}
    where id = {reading_id}::int8
    """)
}
