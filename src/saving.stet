// Whether reports are being saved, for /healthz. It's kept in memory, since it matters most when
// nothing can be saved, and all cores share it.
pub locked port Saving = LastSave { note_saved, note_failed, is_working }

pub type LastSave { has_failed: Bool = false }

pub fn LastSave.new() -> LastSave { LastSave {} }

pub fn LastSave.note_saved(edit self) { @has_failed = false }
pub fn LastSave.note_failed(edit self) { @has_failed = true }
pub fn LastSave.is_working(self) -> Bool { not @has_failed }
