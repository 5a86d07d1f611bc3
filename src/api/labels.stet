// The endpoints by which staff label, remove and return bicycles, and look labels up.
import error
import json { Json }
import settings
import server/http { Request, Response }
import server/verbs { Verbs }
import ../access { Attendant, name_of }
import ../label { Description, LabelState, Step }
import ../label_lists { Filter, find_labels }
import ../labelling { Refusal, standing_of }
import ../policy { Policy }
import ../state { Name, SlotNumber, State, database }

pub fn add_endpoints(edit router: http.Router<Text>) {
  router.write("POST /racks/:name/slots/:number/labels", add_label)
  router.read("GET /labels", list_labels)
  router.read("GET /labels/:number", show_label)
  router.write("POST /labels/:number/withdraw", withdraw_label)
  router.write("POST /labels/:number/remove", remove_bicycle)
  router.write("POST /labels/:number/return", return_bicycle)
}

data LabelView is Json {
  number: Int,
  description: Text,
  state: LabelState,
  floor: Int,
  aisle: Text,
  rack: Text,
  slot: Int,
  grace_seconds: Int,
  served_seconds: Int?,
  labelled_at: Moment,
  labelled_by: Text,
  entered_at: Moment,
  withdrawn_at: Moment?,
  withdrawn_by: Text?,
  removed_at: Moment?,
  removed_by: Text?,
  returned_at: Moment?,
  returned_by: Text?,
}

fn view_of(state: State, number: Int, policy: Policy, now: Moment) -> LabelView {
  label = error.found(state.labels.get(number))
  standing = standing_of(state, number, label, policy, now)
  LabelView {
    number,
    description: label.description,
    state: standing.state,
    floor: label.floor,
    aisle: label.aisle,
    rack: label.rack,
    slot: label.slot,
    grace_seconds: label.grace.seconds(),
    served_seconds: standing.served.map(served => served.seconds()),
    labelled_at: label.labelled_at else label.entered.at,
    labelled_by: name_of(label.entered.by),
    entered_at: label.entered.at,
    withdrawn_at: label.withdrawn?.at,
    withdrawn_by: label.withdrawn.map(step => name_of(step.by)),
    removed_at: label.removed?.at,
    removed_by: label.removed.map(step => name_of(step.by)),
    returned_at: label.returned?.at,
    returned_by: label.returned.map(step => name_of(step.by)),
  }
}

fn show_label(_: Attendant, request: Request, number: Int) -> LabelView {
  (policy, now) = (settings.Given<Policy>.get(), Clock.now())
  database.read(request, state => view_of(state, number, policy, now))
}

data Wanted is http.Query { state: LabelState?, rack: Name?, before: Int? }
data LabelList is Json { labels: List<LabelView> }

fn list_labels(_: Attendant, request: Request, wanted: Wanted) -> LabelList {
  (policy, now) = (settings.Given<Policy>.get(), Clock.now())
  filter = Filter { state: wanted.state, rack: wanted.rack, before: wanted.before }
  database.read(request, state => {
    numbers = find_labels(state, filter, policy, now)
    LabelList { labels: numbers.map(number => view_of(state, number, policy, now)) }
  })
}

data NewLabel { description: Description, labelled_at: Moment? = none }
NewLabel is Json { null_is_none = false }

fn add_label(
  attendant: Attendant,
  request: Request,
  name: Name,
  number: SlotNumber,
  sent: NewLabel,
) -> Response {
  change_label(attendant, request, 201, (state, policy, step) => {
    labelling.put_on(edit state, name, number, sent.description, policy, step, sent.labelled_at)
  })
}

fn withdraw_label(attendant: Attendant, request: Request, number: Int) -> Response {
  change_label(attendant, request, 200, (state, policy, step) => {
    labelling.withdraw(edit state, number, policy, step)
    number
  })
}

fn remove_bicycle(attendant: Attendant, request: Request, number: Int) -> Response {
  change_label(attendant, request, 200, (state, policy, step) => {
    labelling.remove(edit state, number, policy, step)
    number
  })
}

fn return_bicycle(attendant: Attendant, request: Request, number: Int) -> Response {
  change_label(attendant, request, 200, (state, _, step) => {
    labelling.give_back(edit state, number, step)
    number
  })
}

// Saves what `act` does, and replies with the label whose number it returns.
inline fn change_label(
  attendant: Attendant,
  request: Request,
  status: u16,
  act: fn(edit State, Policy, Step) -> Int fails Refusal,
) -> Response {
  policy = settings.Given<Policy>.get()
  database.write(request, attendant.caller, (state, tx) => {
    step = Step { at: tx.now, by: tx.user_id }
    number = act(edit state, policy, step) catch refusal { fail error_for(refusal) }
    http.json_of(status, view_of(state, number, policy, tx.now))
  })
}

fn error_for(refusal: Refusal) -> error.Error {
  match refusal {
    :not_found => error.not_found()
    :bad_time => error.new(422, "labelled_at must be within the last 12 hours.", code: "bad_time")
    :already_labelled => error.conflict("The bicycle has a label.", code: "already_labelled")
    :not_overdue => error.conflict("The slot has no overdue bicycle.", code: "not_overdue")
    :wrong_state => error.conflict("The label's state doesn't allow that.", code: "wrong_state")
  }
}
