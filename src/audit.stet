// The route that downloads a site's log, or one period of it, as a CSV file.
import csv
import error
import tasks
import server/db
import server/http
import server/owned { Tenant }
import server/sheets
import server/verbs { Verbs }
import ./access { Manager }
import ./batches
import ./excerpt
import ./log_line { Line }
import ./period { Asked, Period }

pub fn add_routes(edit router: http.Router<Text>) {
  router.stream(
    "GET /sites/:site/log.csv",
    (manager: Manager, edit out: http.Stream, asked: Asked) => {
      wanted = asked.period()
      out.send_with(
        http.bytes(200, sheets.content_type, []).as_attachment("verification-log.csv"),
        to => { write_log(manager.site, wanted, text => to.add(text)) },
      )
    },
  )
}

fn write_log(site: Tenant, wanted: Period, add: fn(Str) fails error.Error) {
  found = tasks.limit_waits(30s, () => db.snapshot(tx => excerpt.find(edit tx, site, wanted)))
  var sheet = csv.Writer.for_people(',')
  sheet.write_header<Line>()
  add("\u{feff}")  // Without this mark, Excel garbles letters outside ASCII.
  add(sheet.take_text())
  batches.each_entry(site, found.site_name, found.bounds.after_id, found.bounds.end_id(), entry => {
    shown = found.shown(entry) else return
    sheet.write_record(shown) catch e { panic("every Line can be written: {e}") }

    // A batch can come to 20 MB. Written in one go, that could pass a request's limit on CPU time.
    add(sheet.take_text())
  })
}
