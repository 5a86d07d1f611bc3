// Whether reports are being saved, for /healthz. It's kept in memory, since it matters most when
// nothing can be saved, and all cores share it.

// A disk that hangs refuses nothing, and /healthz has 5 seconds in which to tell of it.
const longest_wait = 4s

pub locked port Saving = Saves { begin, end, note_saved, note_failed, is_working }

pub type Saves {
  has_failed: Bool = false,
  saved_at: MonotonicTime? = none,
  waiting_since: List<MonotonicTime> = [],  // one for each report that's being saved now
}

// A report counts as waiting until this is dropped, however its request ends.
pub unique type Attempt { began: MonotonicTime } cleanup Saving.end(began)

pub fn Saves.new() -> Saves { Saves {} }

pub fn Saves.begin(edit self, now: MonotonicTime) -> Attempt {
  @waiting_since.push(now)
  Attempt { began: now }
}

pub fn Saves.end(edit self, began: MonotonicTime) {
  if @waiting_since.find(began) is some(i) { _ = @waiting_since.swap_remove(i) }
}

pub fn Saves.note_saved(edit self, now: MonotonicTime) { (@has_failed, @saved_at) = (false, now) }
pub fn Saves.note_failed(edit self) { @has_failed = true }

pub fn Saves.is_working(self, now: MonotonicTime) -> Bool {
  has_just_saved = @saved_at is some(at) and now - at < longest_wait
  not @has_failed and (has_just_saved or @waiting_since.all(began => now - began < longest_wait))
}
