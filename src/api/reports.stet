// The endpoint by which a rack's controller reports.
import error
import json { Json }
import server/http
import server/verbs { Verbs }
import ../access { Controller }
import ../health { Answer }
import ../rack { Rack, Refusal, Report }
import ../saving { Saving }
import ../signal { Reading }
import ../state { SlotNumber, database }

pub fn add_endpoints(edit router: http.Router<Text>) {
  router.write("POST /racks/:name/reports", report)
}

data SentResult { slot: SlotNumber, test: Int, passed: Bool }

data SentReport is Json {
  measured_at: Moment,
  readings: List<Reading>,
  self_tests: List<SentResult> = [],
}

data Order { slot: Int, test: Int }
data Receipt is Json { accepted: Bool, self_tests: List<Order> }

fn report(controller: Controller, sent: SentReport) -> Receipt {
  claim before Rack.hear(_, given, _) {
    given.measured_at == sent.measured_at
      and given.readings == sent.readings
      and any answers_in(read_from) returned answers {
        read_from == sent and identical(answers, given.answers)
      }
  }

  heard = Report {
    measured_at: sent.measured_at,
    readings: sent.readings,
    answers: answers_in(sent),
  }

  // This isn't a `write`, which would store its reply for an idempotency key. A report's time
  // already makes a repeat harmless, and a day of stored replies would fill memory.
  tracked_for_healthz(() => database.change(controller.caller, (state, tx) => {
    var rack = error.found(state.racks.get(controller.rack))
    accepted = rack.hear(heard, tx.now) catch refusal { fail error_for(refusal) }
    self_tests = orders_for(rack)
    if accepted { state.racks.put(controller.rack, rack) }
    Receipt { accepted, self_tests }
  }))
}

// Runs `save`, and tells /healthz that a report is waiting for the disk, and then how that went.
inline fn tracked_for_healthz(save: fn() -> Receipt fails error.Error) -> Receipt {
  // Nothing reads this, but it has to keep its name. The report counts as waiting until it's
  // dropped, which happens as this function ends, even by a failure or a panic.
  _waiting_until_dropped = Saving.begin(Clock.monotonic())

  receipt = save() catch e {
    if e.status >= 500 { Saving.note_failed() }
    fail e
  }

  // A repeat is answered without saving anything, so it says nothing about the disk.
  if receipt.accepted { Saving.note_saved(Clock.monotonic()) }
  receipt
}

fn answers_in(sent: SentReport) -> Map<Int, List<Answer>> {
  // No result is made up, or given to another slot than the one that it names.
  claim if succeeds {
    every index, answers in result {
      every answer in answers {
        sent.self_tests.any(
          it => it.slot == index + 1 and it.test == answer.number and it.passed == answer.passed
        )
      }
    }
  }

  // Nor is one lost.
  claim if succeeds {
    every given in sent.self_tests {
      result.get(given.slot - 1) is some(answers)
        and answers.has(Answer { number: given.test, passed: given.passed })
    }
  }

  // They're only refused for a slot that the rack lacks, or for the same slot and test twice.
  spec results = sent.self_tests
  claim succeeds == every j in 0..results.size {
    results[j].slot <= sent.readings.size and every i in 0..j {
      results[i].slot != results[j].slot or results[i].test != results[j].test
    }
  }

  var by_slot = Map<Int, List<Answer>>()
  for at, outcome in sent.self_tests {
    invariant every index, answers in by_slot {
      every answer in answers {
        any i in 0..at {
          results[i].slot == index + 1 and results[i].test == answer.number
        }
      }
    }

    index = outcome.slot - 1
    edit answers = by_slot.get_or_insert(index, [])
    if index >= sent.readings.size or answers.any(it => it.number == outcome.test) {
      fail error.new(
        422,
        "Send at most one result for each test, and only for the rack's slots.",
        code: "bad_result",
      )
    }

    answers.push(Answer { number: outcome.test, passed: outcome.passed })
  }

  by_slot
}

// Every reply repeats the tests that aren't answered yet, so a lost reply loses no order.
fn orders_for(rack: Rack) -> List<Order> {
  var orders = List<Order>()
  for index, slot in rack.slots {
    if slot.health.pending is some(pending) {
      orders.push(Order { slot: index + 1, test: pending.number })
    }
  }

  orders
}

fn error_for(refusal: Refusal) -> error.Error {
  match refusal {
    :wrong_slot_count => error.new(422, "Send one reading for each slot.", code: "wrong_slot_count")
    :not_current =>
      error.new(422, "The report is late, or its clock is wrong.", code: "not_current")
  }
}
