import ../support/fixtures { answers_for }

test "an attendant restores a sensor only if it's heard and reads what they see" {
  var bench = doubted()
  bench.answer(false)
  expect bench.inspect(:bicycle, :working) == :contradicted and not bench.slot.is_free(bench.now)

  bench.now += 1h
  expect bench.inspect(:empty, :working) == :silent
  bench.report(:empty)
  expect not bench.slot.is_free(bench.now)
  expect bench.inspect(:empty, :working) == :restored and bench.slot.is_free(bench.now)
}

test "a trusted sensor that misses a bicycle is distrusted at once" {
  var bench = Bench {}
  bench.report(:empty)
  expect bench.inspect(:bicycle, :working) == :contradicted
  expect bench.slot.health.trust == :distrusted(:contradicted)
}

test "an attendant who finds no bicycle ends the stay" {
  var bench = parked()
  bench.now += each(0s, 1h)
  _ = bench.inspect(:empty, :working)
  expect bench.slot.stay is none
}

test "an attendant who sees a bicycle at a silent sensor leaves its stay as it was" {
  var bench = parked()
  bench.keep_healthy(:occupied, 24h)
  if each(true, false) { bench.now += 1h } else { bench.report(:unknown) }
  before = bench.stay()
  expect before.confirmed > 0s and before.unconfirmed > 0s

  expect bench.inspect(:bicycle, :working) == :silent
  expect bench.stay() == before and bench.slot.health.trust == :trusted
}

test "a retired sensor stays out of use until it's restored, even if its test passes" {
  var bench = doubted()
  number = bench.pending()
  expect bench.inspect(:empty, :broken) == :retired
  bench.answer(true, number)
  bench.keep_healthy(:occupied, 48h)
  expect bench.slot.stay is none
  expect bench.inspect(:empty, :working) == :contradicted and bench.slot.health.trust == :retired

  bench.report(:empty)
  expect not bench.slot.is_free(bench.now)
  expect bench.inspect(:empty, :working) == :restored and bench.slot.is_free(bench.now)
}

test "a restored sensor's stay goes on, without any of the time before it was restored" {
  var bench = parked()
  parked_at = bench.stay().parked_at
  bench.flicker()
  bench.answer(false)
  bench.now += 20s
  expect bench.inspect(:bicycle, :working) == :restored
  bench.report(:occupied, after: 10s)
  bench.report(:occupied)
  expect bench.stay().parked_at == parked_at and bench.stay().unconfirmed == 30s
}

table Pause     | length: Duration {
  brief         | 1s
  silence       | 91s
  rest_of_limit | 209s
  just_over     | 209_001ms
  limit         | 5m
}

// A report answers any test that's pending.
type Happening = pause(Pause) | report(Reading, passed: Bool) | visit(Sight, Verdict)
type Opening = unheard | parked | being_tested | doubted

fn Opening.bench(self) -> Bench {
  match self {
    :unheard => Bench {}
    :parked => parked()
    :being_tested => {
      var bench = parked()
      bench.keep(:occupied, 23h)
      bench
    }
    :doubted => doubted()
  }
}

test "a finding at a silent sensor counts against its first reading, if that's soon and differs" (
  opening: Opening,
  first_saw: Sight,
  happenings: List<Happening>,
) {
  var bench = opening.bench(), unanswered: Finding? = none
  first: List<Happening> = [:pause(:silence), :visit(first_saw, :working)]
  for happening in first + happenings {
    match happening {
      :pause(pause) => bench.now += pause.length
      :visit(saw, verdict) => {
        outcome = bench.inspect(saw, verdict)
        unanswered = if outcome is :silent { copy bench.slot.last_finding } else { none }
      }
      :report(reading, passed) => {
        was = copy bench.slot
        answers = answers_for(was, passed)
        bench.hear(reading, answers)
        finding = if reading is :unknown { none } else { unanswered.take() }
        is_belied = finding is some(found)
          and bench.now - found.at <= 5m
          and (found.saw is :empty) != (reading is :empty)

        health = bench.slot.health
        if was.health.trust is :distrusted(_) | :retired {
          expect health.trust == was.health.trust
        } else {
          expect (health.trust == :distrusted(:contradicted)) == is_belied
        }

        if is_belied {
          expect (bench.slot.stay?.confirmed else 0s) <= (was.stay?.confirmed else 0s)
        }

        if answers.any(it => not it.passed) { expect health.last_result == :failed }
      }
    }
  }
}
