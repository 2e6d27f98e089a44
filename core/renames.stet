// Lists the notes that apply to a migration, for its preview.

import ./matching { PathIndex, Schemas }
import ./schema { ShapeId }
import ./survey { Survey }

// The names are those of a record ("Cell"), a field ("Unit.pos.x") or a choice ("Gem.ruby").
pub data Rename { old_name: Text, new_name: Text }

Rename is Shown {
  fn text(self) -> Text { "{@old_name} -> {@new_name}" }
}

pub fn list(survey: Survey) -> List<Rename> {
  claim never panics

  schemas = survey.schemas
  (index, sources) = (PathIndex(schemas), find_sources(survey))
  var renames = List<Rename>()
  for new_id, shape in schemas.after.shapes {
    if schemas.after.notes.records.old_names.get(shape.name) is some(was)
        and schemas.renames_record(was, shape.name) {
      renames.push(Rename { old_name: was, new_name: shape.name })
    }

    old_ids = sources.get(new_id) else continue
    for old_id in old_ids {
      for Rename { old_name, new_name } in renamed_members(schemas, index, old_id, new_id) {
        renames.push(Rename {
          old_name: "{schemas.before.shapes[old_id].name}.{old_name}",
          new_name: "{shape.name}.{new_name}",
        })
      }
    }
  }

  renames
}

// For each new type that has notes on its members, the old types that it's matched with.
fn find_sources(survey: Survey) -> Map<ShapeId, Set<ShapeId>> {
  claim every _, old_ids in result {
    every id in old_ids { id < survey.schemas.before.shapes.size }
  }

  var sources = Map<ShapeId, Set<ShapeId>>()
  for id, _ in survey.schemas.after.notes.fields { sources[id] = Set() }

  // The plan only has the enumerations that some field uses.
  for id, shape in survey.schemas.after.shapes {
    if not survey.schemas.after.notes.choices.has(id) { continue }
    sources[id] = Set()
    old_id = survey.schemas.before.find(shape.name) else continue
    if survey.schemas.before.shapes[old_id].kind is :enum(_) { sources[id].add(old_id) }
  }

  for mapping in survey.plan.mappings {
    if edit sources.get(mapping.new_shape) is some(old_ids) { old_ids.add(mapping.old_shape) }
  }

  sources
}

fn renamed_members(
  schemas: Schemas,
  index: PathIndex,
  old_id: ShapeId,
  new_id: ShapeId,
) -> List<Rename> {
  proved require index.is_for(schemas)
  proved require old_id < schemas.before.shapes.size and new_id < schemas.after.shapes.size

  (old_shape, new_shape) = (schemas.before.shapes[old_id], schemas.after.shapes[new_id])
  (:enum(old_names), :enum(new_names)) = (old_shape.kind, new_shape.kind)
    else return schemas.field_notes(index, old_id, new_id).map(note => {
      Rename { old_name: note.old_path.join("."), new_name: note.new_path.join(".") }
    })

  notes = schemas.choice_notes(old_id, new_id, new_names)
  notes.after.filter_map((was, _) => {
    if old_names.has(was) {
      Rename { old_name: was, new_name: try notes.new_name(was) }
    } else {
      none
    }
  })
}
