// The rules that `State.rules` applies to every saved change. Their numbers are those in NOTES.md.
import server/saved_state { Tx }
import ./access
import ./label_rules { is_recorded_removal, matches_records, may_be_removed, only_gains_a_step }
import ./rack { Rack }
import ./rack_rules {
  all_slots, counts_only_trusted_time, has_news, hides_no_break, is_ruled_on, keeps_slots,
  keeps_stay, serves_only_trusted_time, waits_for_attendant,
}
import ./slot { Slot }
import ./state { State }

// A rack outside every aisle would be on no sign and no attendant's route. An honest request can
// break these rules or the quotas, so each has a message for its 409.
pub inline fn guard_layout(before: State, after: State, edit tx: Tx) {
  State { aisles, racks, .. } = after

  in_an_aisle = racks.all_new_values(before.racks, rack => rack.aisle, name => aisles.has(name))
  tx.guard_rule("a rack is in an aisle", in_an_aisle, message: "There is no such aisle.")

  none_left = aisles.all_changes(before.aisles, (name, _, _) => {
    aisles.has(name) or racks.count_by(it => it.aisle, name) == 0
  })

  tx.guard_rule("a removed aisle is empty", none_left, message: "The aisle still has racks.")
}

pub inline fn guard_quotas(after: State, edit tx: Tx) {
  State { aisles, racks, keys, .. } = after
  tx.guard_rule("aisle quota", aisles.size() <= 200, message: "A garage has at most 200 aisles.")
  tx.guard_rule("rack quota", racks.size() <= 1_000, message: "A garage has at most 1,000 racks.")
  tx.guard_rule("key quota", keys.size() <= 2_000, message: "A garage has at most 2,000 keys.")
}

// Each `keeps_rule` is checked as a change is saved. The `proved require` that Stet asks for under
// it has the prover show that no change can break it.
pub inline fn keep_rack_rules(before: State, after: State, edit tx: Tx) {
  now: Moment = tx.now

  // Rules 4 and 5, when a rack is moved.
  moves_change_no_slot = tx.keeps_rule(
    "only a report, a finding or a label changes a slot",
    all_edited_racks(before, after, (_, was, rack) => keeps_slots(was, rack, now)),
  )
  proved require moves_change_no_slot

  // Rule 5.
  sensors_wait_for_attendant = tx.keeps_rule(
    "a sensor comes back only on an attendant's word",
    all_slot_changes(before, after, (was, slot) => waits_for_attendant(was, slot, now)),
  )
  proved require sensors_wait_for_attendant

  // Rule 4.
  bicycles_keep_their_time = tx.keeps_rule(
    "a parked bicycle keeps its time",
    all_slot_changes(before, after, (was, slot) => {
      keeps_stay(was, slot, now) or is_recorded_removal(was, slot, after, now)
    }),
  )
  proved require bicycles_keep_their_time

  // Rule 3.
  only_trusted_time_counts = tx.keeps_rule(
    "only a trusted sensor's time counts",
    all_slot_changes(before, after, (was, slot) => counts_only_trusted_time(was, slot, now)),
  )
  proved require only_trusted_time_counts

  // Rule 7.
  no_break_is_hidden = tx.keeps_rule(
    "a stay's watch starts again after a break",
    all_slot_changes(before, after, (was, slot) => hides_no_break(was, slot, now)),
  )
  proved require no_break_is_hidden
}

pub inline fn keep_label_rules(before: State, after: State, edit tx: Tx) {
  now: Moment = tx.now

  // Rules 9 and 13, when a label is put on or taken off.
  labels_match_records = tx.keeps_rule(
    "a stay's label matches its record",
    all_slot_changes(before, after, (was, slot) => matches_records(was, slot, before, after)),
  )
  proved require labels_match_records

  // Rules 9 and 13, while it serves its grace.
  grace_is_earned = tx.keeps_rule(
    "only a trusted sensor's time serves a grace",
    all_slot_changes(before, after, (was, slot) => serves_only_trusted_time(was, slot, now)),
  )
  proved require grace_is_earned

  // Rules 10 and 12.
  records_only_grow = tx.keeps_rule(
    "a label's record only gains its next step",
    after.labels.all_changes(before.labels, (_, was, label) => only_gains_a_step(was, label, now)),
  )
  proved require records_only_grow

  // Rule 9, when a bicycle is removed.
  removals_wait_for_grace = tx.keeps_rule(
    "a bicycle is only removed after its grace",
    after.labels.all_changes(before.labels, (number, was, new_label) => {
      label = new_label else return true
      label.removed == was?.removed or may_be_removed(before, number, label, now)
    }),
  )
  proved require removals_wait_for_grace
}

// A proof doesn't know who made a request, so these are only checked. The first two are rule 6.
pub inline fn guard_callers(before: State, after: State, edit tx: Tx) {
  by_controller = all_edited_racks(before, after, (name, was, rack) => {
    access.is_by_controller(tx, name) or not has_news(was, rack)
  })

  tx.guard_rule("only a rack's own controller reports for it", by_controller)

  by_staff = access.is_by_staff(tx)
    or all_slot_changes(before, after, (was, slot) => not is_ruled_on(was, slot))
  tx.guard_rule("only staff restore or retire a sensor", by_staff)

  labelled_by_staff = access.is_by_staff(tx) or no_label_changed(before, after)
  tx.guard_rule("only staff add or change a label", labelled_by_staff)
}

// Whether `rule` is true of each rack that was edited. Those added or removed are left out.
inline fn all_edited_racks(before: State, after: State, rule: fn(Str, Rack, Rack) -> Bool) -> Bool {
  after.racks.all_changes(before.racks, (name, old_rack, new_rack) => {
    (some(was), some(rack)) = (old_rack, new_rack) else return true
    rule(name, was, rack)
  })
}

inline fn all_slot_changes(before: State, after: State, rule: fn(Slot, Slot) -> Bool) -> Bool {
  all_edited_racks(before, after, (_, was, rack) => all_slots(was, rack, rule))
}

pub inline fn new_racks_are_blank(before: State, after: State) -> Bool {
  after.racks.all_changes(before.racks, (_, was, rack) => {
    was is not none or (rack?.slots.all(slot => slot == Slot.new()) else true)
  })
}

// A test that every change fails only holds if there's no change.
inline fn no_label_changed(before: State, after: State) -> Bool {
  after.labels.all_changes(before.labels, (_, _, _) => false)
}
