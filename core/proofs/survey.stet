part of survey

// There are no objects but those that the directory counted.
pub proof fn is_counted(survey: Survey, ordinal: Int) {
  require ordinal >= 0
  claim buffer.is_whole(survey.schemas.before, survey.bytes, ordinal)
    == (ordinal < survey.object_count())

  count = survey.object_count()
  if ordinal > count {
    buffer.objects_are_apart(survey.schemas.before, survey.bytes, count, ordinal)
  }
}

proof fn finds_owner(survey: Survey, name: Name, part: Part, found: Entry?) {
  require survey.migration().old_part(name) == part or survey.migration().freed_part(name) == part
  require part.at >= survey.bytes.size
    or buffer.is_last_before(
      survey.schemas.before,
      survey.bytes,
      survey.object_count(),
      part.at,
      found,
    )
  claim part.at < survey.bytes.size and found is some(owner) and owner.ordinal == name.object

  if found is some(owner) {
    if owner.ordinal + 1 < name.object {
      buffer.objects_are_apart(survey.schemas.before, survey.bytes, owner.ordinal + 1, name.object)
    }

    if name.object < owner.ordinal {
      buffer.objects_are_apart(survey.schemas.before, survey.bytes, name.object, owner.ordinal)
    }
  }
}

// Whether the value is a part of the object that the directory found, which may be live or freed.
spec fn is_part_of(migration: Migration, value: Part, found: Entry?) -> Bool {
  found is some(entry)
    and migration.any_object(entry.ordinal) is some(object)
    and paths.has_part(migration.before, object.shape, value.moved_by(-object.at))
}

// A value is there exactly if it's a part of that object, and it's live exactly if the object is.
proof fn is_in_owner(survey: Survey, part: Part, found: Entry?) {
  spec migration = survey.migration()
  spec is_live = found is some(owner) and migration.old_object(owner.ordinal) is not none

  require part.at >= survey.bytes.size
    or buffer.is_last_before(migration.before, survey.bytes, survey.object_count(), part.at, found)
  require part.at < survey.bytes.size or found is none

  claim migration.has_old(part) == (is_part_of(migration, part, found) and is_live)
  claim migration.has_freed(part) == (is_part_of(migration, part, found) and not is_live)

  if found is some(entry) {
    rules.part_gives_value(migration, entry.ordinal, part.moved_by(-entry.address))
  }

  prove every name: Name {
    if migration.old_part(name) == part or migration.freed_part(name) == part {
      found?.ordinal == name.object and is_part_of(migration, part, found)
    }
  } by {
    finds_owner(survey, name, part, found)
  }
}
