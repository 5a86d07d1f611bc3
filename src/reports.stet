// The route by which a rack's controller reports.
import error
import json { Json }
import server/http { Request, Response }
import server/rules
import server/verbs { Verbs }
import ./access { Controller }
import ./rack { Refusal, Report }
import ./signal { Reading }
import ./state { database }

pub fn add_routes(edit router: http.Router<Text>) {
  router.write("POST /racks/:name/reports", report)
}

data SentReport is Json { measured_at: Moment, readings: List<Reading> }
data Receipt is Json { accepted: Bool }

fn report(controller: Controller, request: Request, sent: SentReport) -> Response {
  // A report's time already makes a repeat harmless, and a day of stored replies would fill memory.
  author = rules.caller(controller.caller).ignore_idempotency_key()
  database.write(request, author, (state, tx) => {
    var rack = error.found(state.racks.get(controller.rack))
    heard = Report { measured_at: sent.measured_at, readings: sent.readings }
    accepted = rack.hear(heard, tx.now) catch refusal { fail error_for(refusal) }
    if accepted { state.racks.put(controller.rack, rack) }
    http.json_of(200, Receipt { accepted })
  })
}

fn error_for(refusal: Refusal) -> error.Error {
  match refusal {
    :wrong_slot_count => error.new(422, "Send one reading for each slot.", code: "wrong_slot_count")
    :not_current =>
      error.new(422, "The report is late, or its clock is wrong.", code: "not_current")
  }
}
