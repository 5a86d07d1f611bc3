// The record of one label, which outlasts its stay and its rack.
import json { Json }
import server/store

pub type Description = Text where 1 <= it.char_count() <= 200, "must be 1 to 200 characters"

pub type LabelState = waiting | due | lapsed | withdrawn | removed | returned
pub LabelState is Json

// When something was done, and the id of whoever did it.
pub data Step { at: Moment, by: Text }

// A label is open while its stay has it (`OpenLabel`). So it lapses with no change to this record.
pub data Label {
  description: Text,
  // These four are as they were when it was entered.
  floor: Int,
  aisle: Text,
  rack: Text,
  slot: Int,
  grace: Duration,
  entered: Step,
  labelled_at: Moment? = none,  // when it was tied on, if the attendant said
  withdrawn: Step? = none,
  removed: Step? = none,
  returned: Step? = none,
}

// These two are saved under the names that earlier releases gave them.
pub Label is store.Row {
  entered as "labelled"
  labelled_at as "tied_at"
}

// Its state, if an attendant has closed it.
pub fn Label.closed_as(self) -> LabelState? {
  if @returned is not none { return :returned }
  if @removed is not none { return :removed }
  if @withdrawn is not none { :withdrawn } else { none }
}
