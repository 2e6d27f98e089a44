// Lists the notes that apply to a migration, for its preview.

import ./matching
import ./survey { Survey }

// The names are those of a record ("Cell").
pub data Rename { old_name: Text, new_name: Text }

Rename is Shown {
  fn text(self) -> Text { "{@old_name} -> {@new_name}" }
}

pub fn list(survey: Survey) -> List<Rename> {
  var renames = List<Rename>()
  for was, now in survey.after.notes.records.new_names {
    if matching.renames_record(survey.before, was, now) {
      renames.push(Rename { old_name: was, new_name: now })
    }
  }

  renames
}
