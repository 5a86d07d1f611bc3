// What /healthz says as the disk fills, fails or hangs.
import tasks
import server/scenarios { anonymous, kill, start, wait }
import ../support/garage {
  Controller, add_rack, admin, put_aisle, report_body, send_finding, with_server,
}

with scenarios

type Disk = sound | full | failing

type Happening =
  | disk_becomes(Disk)
  | report
  | repeat
  | wrong_size
  | bad_result
  | stranger
  | finding
  | restart

type Happenings = List<Happening> where it.size <= 12

table fault_of(disk: Disk) -> scenarios.DiskFault {
  :sound   => :ok
  :full    => :full
  :failing => :error
}

// Asks often enough to reach every core.
fn health_is(status: Int) -> Bool {
  wait(1s)
  List.filled_by(8, _ => anonymous().get("/healthz").status()).all(it => it == status)
}

test "/healthz gets 503 exactly if the last report that was to be saved wasn't, since the start" (
  is_full: Bool,
  happenings: Happenings,
) {
  with_server(() => {
    _ = put_aisle("a")
    controller = add_rack("r", "a", 1)
    var disk = Disk.sound, saved = report_body(".").finish(), expected = 200
    expect controller.send(saved).status() == 200

    opening: List<Happening> = [:disk_becomes(if is_full { :full } else { :failing }), :report]
    for happening in opening + happenings {
      match happening {
        :disk_becomes(next) => {
          disk = next
          scenarios.set_disk_fault(fault_of(disk), optional: true)
        }
        :report => {
          body = report_body(".").finish()
          status = controller.send(body).status()
          if disk is :sound {
            expect status == 200
            (saved, expected) = (body, 200)
          } else {
            expect status is 503 | 507
            expected = 503
          }
        }
        :repeat | :wrong_size => {
          body = if happening is :repeat { saved } else { report_body("..").finish() }

          // Until it has got over a failed sync, the store refuses a change without looking at it.
          if controller.send(body).status() == 503 {
            expect disk is not :sound
            expected = 503
          }
        }
        :bad_result => expect controller.answer(".", slot: 2, test: 1, passed: true).status() == 422
        :stranger =>
          expect Controller { rack: "r", client: anonymous() }.report(".").status() == 401
        :finding => _ = send_finding(admin(), "r", 1, "empty", "working")
        :restart => {
          kill()
          (disk, expected) = (:sound, 200)
          scenarios.set_disk_fault(:ok)
          start([])
        }
      }

      expect health_is(expected)
    }
  })
}

test "/healthz follows the disk when reports and a repeat come at the same time" {
  with_server(() => {
    _ = put_aisle("a")
    controllers = ["r", "s", "t"].map(name => add_rack(name, "a", 1))
    first = report_body(".").finish()
    _ = controllers[0].send(first)
    simulate(only: [], () => {
      for (disk, status) in [(Disk.full, 503), (Disk.sound, 200)] {
        scenarios.set_disk_fault(fault_of(disk))
        bodies = [first, report_body(".").finish(), report_body(".").finish()]
        _ = tasks.map_index(3, i => controllers[i].send(bodies[i]))
        expect health_is(status)
      }
    })
  })
}

test "/healthz gets 503 while a report waits for a disk that hangs" {
  with_server(() => {
    _ = put_aisle("a")
    controller = add_rack("r", "a", 1)
    scenarios.set_disk_fault(:slow(20s))
    (reply, _) = tasks.all(
      () => controller.send(report_body(".").finish()),
      () => {
        expect health_is(200)
        wait(2_500ms)
        expect health_is(503)
      },
    )

    expect reply.status() == 200 and health_is(200)
  })
}
