// Makes up games, and edits to their definitions.
import random { Rng }
import ./model { Field, Game, Layout, Note, Number, Object, Type, Types, Value }

pub const number_names: List<Text> = [
  "u8", "u16", "u32", "u64", "i8", "i16", "i32", "i64", "f32", "f64",
]

const field_names: List<Text> = ["a", "b", "c", "d", "e", "f"]
const choice_names: List<Text> = ["p", "q", "r", "s", "t"]
const enum_names: List<Text> = ["E", "F"]

pub const edge_numbers: List<Number> = edge_ints() + edge_floats()

// Those around the end of each integer type, and around where each float starts to round.
fn edge_ints() -> List<Number> {
  var numbers = List<Number>()
  for bits in [0, 7, 8, 15, 16, 24, 31, 32, 53, 63, 64] {
    for step in [-1, 0, 1, 3] {
      int = (i128(1) << bits) + step
      numbers.extend([Number.int(int), :int(-int)])
    }
  }

  // This one goes the wrong way if it's rounded to an f64 first, and then to an f32.
  numbers + [Number.int((1 << 60) + (1 << 36) + 1)]
}

fn edge_floats() -> List<Number> {
  sizes = [
    0.0,
    5e-324,
    1e-45,
    0.1,
    0.5,
    1.5,
    2.5,
    127.5,
    128.5,
    255.5,
    70_000.0,
    4_294_967_295.5,
    5e9,
    1e19,
    2e19,
    3.402_823_5e38,
    3.402_823_6e38,
    1e300,
    F64.max_value(),
    F64.infinity(),
  ]

  sizes.flat_map(size => [Number.float(size), :float(-size)]) + [Number.float(F64.nan())]
}

const record_names: List<Text> = ["A", "B", "C"]

fn pick<T: Copy>(edit rng: Rng, items: [T]) -> T {
  rng.choice(items) else panic("there's a choice")
}

fn some_of(edit rng: Rng, names: [Text]) -> List<Text> {
  rng.sample(names, rng.between(1, names.size))
}

fn new_number(edit rng: Rng, type: Str) -> Number {
  loop {
    number: Number = match rng.below(4) {
      0 => :int(i128(Int.wrap(rng.next())) >> rng.below(64))
      1 => :float(rng.normal() * (2.0).powi(rng.below(70)))
      else => pick(edit rng, edge_numbers)
    }

    if model.nearest(type, number) is some(held) { return held }
  }
}

// A record only holds those whose names sort after its own, so none contains itself.
fn new_type(edit rng: Rng, records: [Text], holder: Str, depth: Int) -> Type {
  holdable = records.filter(record => record > holder)
  match rng.below(10) {
    0 => :bool
    1 => :enum(pick(edit rng, enum_names))
    2 | 3 if not holdable.is_empty() => :record(pick(edit rng, holdable))
    4 | 5 if depth < 2 => :array(new_type(edit rng, records, holder, depth + 1), rng.between(1, 3))
    6 => :link(:record(pick(edit rng, records)), rng.chance(0.1))
    else => :number(pick(edit rng, number_names))
  }
}

fn new_field(edit rng: Rng, name: Str, records: [Text], holder: Str) -> Field {
  Field { name, type: new_type(edit rng, records, holder, 0), default: rng.below(3) }
}

fn types_in(type: Type) -> List<Type> {
  if type is :array(element, _) { [type] + types_in(element) } else { [type] }
}

fn new_types(edit rng: Rng) -> Types {
  var types = Types { records: Map(), enums: Map() }
  for name in enum_names { types.enums[name] = some_of(edit rng, choice_names) }
  for record in record_names {
    types.records[record] =
      some_of(edit rng, field_names).map(name => new_field(edit rng, name, record_names, record))
  }

  // These links have the type of some field or element, so that they have something to point at.
  for i in 0..4 {
    record = pick(edit rng, record_names)
    target =
      pick(edit rng, types_in(pick(edit rng, types.records[pick(edit rng, record_names)]).type))
    link = Type.link(target, rng.chance(0.3))
    type = if rng.chance(0.3) { Type.array(link, 2) } else { link }
    types.records[record].push(Field { name: "to{i}", type, default: 0 })
  }

  types
}

pub fn new_game(edit rng: Rng, extra_objects: Int) -> Game {
  played(edit rng, Game { types: new_types(edit rng) }, extra_objects)
}

// Creates and frees objects, and sets roots. The old values stay, apart from some of the links
// whose targets were freed.
pub fn played(edit rng: Rng, original: Game, extra_objects: Int) -> Game {
  var game = copy original
  for edit object in game.objects {
    if rng.chance(0.2) { object.is_live = false }
  }

  // Every record gets a live object, so that every required link can have a target.
  names = game.types.records.keys()
  first_id = (game.objects.map(object => object.id).max() else 0) + 1
  var created = List.filled_by(names.size + extra_objects, i => Object {
    id: first_id + i,
    record: names.get(i) else pick(edit rng, names),
    is_live: i < names.size or rng.chance(0.7),
  })

  rng.shuffle(edit created)
  game.objects.append(created)

  Layout { parts, freed, .. } = game.layout()
  habit: Habit = if rng.chance(0.15) { :forgets_any } else { :forgets_optional }
  game.roots.retain((path, is_required) => parts.has(path) or habit.forgets(edit rng, is_required))
  for path in rng.sample(parts.keys(), 3) { game.roots[path] = rng.chance(0.4) }
  for path in rng.sample(freed.keys(), min(freed.size, 1)) {
    is_required = rng.chance(0.4)
    if habit.forgets(edit rng, is_required) { game.roots[path] = is_required }
  }

  game.values.retain((path, value) => {
    part = parts.get(path) else return false
    is_dangling = value is :link(some(target)) and freed.has(target)
    not is_dangling or habit.forgets(edit rng, part.type is :link(_, true))
  })

  paths_by_type = parts.keys().group_by(path => parts[path].type.text())
  freed_by_type = freed.keys().group_by(path => freed[path].type.text())
  for path, part in parts {
    if game.values.has(path) { continue }
    game.values[path] = match part.type {
      :number(name) => :number(new_number(edit rng, name))
      :bool => :number(:int(rng.below(2)))
      :enum(name) => :choice(pick(edit rng, game.types.enums[name]))
      :link(_, false) if rng.chance(0.1) => :link(none)
      :link(target, is_required)
        if freed_by_type.has(target.text()) and habit.forgets(edit rng, is_required) =>
          :link(pick(edit rng, freed_by_type[target.text()]))
      :link(target, _) =>
        :link(paths_by_type.get(target.text()).map(paths => pick(edit rng, paths)))
      :array(_, _) | :record(_) => continue
    }
  }

  game
}

// One required link into a freed object refuses every migration, so few turns leave any.
type Habit = forgets_optional | forgets_any

// Whether the game leaves a link or a root leading into a freed object.
fn Habit.forgets(self, edit rng: Rng, is_required: Bool) -> Bool {
  (self is :forgets_any or not is_required) and rng.chance(0.25)
}

fn replaced(type: Type, from: Type, to: Type) -> Type {
  if type == from { return to }
  match type {
    :array(element, length) => :array(replaced(element, from, to), length)
    :link(target, is_required) => :link(replaced(target, from, to), is_required)
    else => type
  }
}

// Changes a type wherever it's written, so that the links to it change along with their targets.
fn replace_everywhere(edit types: Types, from: Type, to: Type) {
  for record in types.records.keys() {
    for edit field in types.records[record] { field.type = replaced(field.type, from, to) }
  }
}

fn edit_once(edit rng: Rng, edit types: Types) {
  records = types.records.keys()
  record = pick(edit rng, records)
  at = rng.below(types.records[record].size)
  field = copy types.records[record][at]
  name = pick(edit rng, field_names)
  match (rng.below(9), pick(edit rng, types_in(field.type))) {
    (0, _) => rng.shuffle(edit types.records[record])
    (1, _) if types.records[record].size > 1 => types.records[record].remove(at)
    (2, _) => {
      types.records[record].retain(each => each.name != name)
      types.records[record].insert(0, new_field(edit rng, name, records, record))
    }
    (3, _) => types.enums[pick(edit rng, enum_names)] = some_of(edit rng, choice_names)
    (4, :number(old_name)) => {
      // The links to this field keep their old type.
      retyped = Type.number(pick(edit rng, number_names))
      types.records[record][at].type = replaced(field.type, :number(old_name), retyped)
    }
    (_, :array(element, length)) => {
      replace_everywhere(edit types, :array(element, length), :array(element, rng.between(1, 4)))
    }
    (_, :number(old_name)) => {
      replace_everywhere(edit types, :number(old_name), :number(pick(edit rng, number_names)))
    }
    (_, :link(target, is_required)) => {
      replace_everywhere(edit types, :link(target, is_required), :link(target, not is_required))
    }
    else => types.records[record][at] = new_field(edit rng, field.name, records, record)
  }
}

pub fn edited(edit rng: Rng, original: Types) -> Types {
  var types = copy original
  for _ in 0..rng.below(6) { edit_once(edit rng, edit types) }
  if rng.chance(0.15) {
    record = pick(edit rng, types.records.keys())
    new_name = "{record}2"
    replace_everywhere(edit types, :record(record), :record(new_name))
    types.records[new_name] = types.records.swap_remove(record) else panic("it's defined")
  }

  var order = types.records.keys()
  rng.shuffle(edit order)
  Types { ..types, records: Map.of(order, name => (name, types.records[name])) }
}

// Notes that reach into nested records only meet each other if there are many of those.
pub fn new_nested_game(edit rng: Rng, extra_objects: Int) -> Game {
  var types = new_types(edit rng)
  for (holder, name, held) in [("A", "g", "B"), ("A", "h", "C"), ("B", "g", "C"), ("B", "h", "C")] {
    if rng.chance(0.3) { continue }
    types.records[holder].push(Field { name, type: :record(held), default: 0 })
  }

  played(edit rng, Game { types }, extra_objects)
}

// Each field of a record, at any depth, with the path that a note would give.
fn fields_in(types: Types, record: Str) -> List<(Text, Type)> {
  var found = List<(Text, Type)>()
  for Field { name, type, .. } in types.records.get(record) else [] {
    found.push((name, type))
    :record(inner) = type else continue
    found.append(fields_in(types, inner).map(((path, held)) => ("{name}.{path}", held)))
  }

  found
}

// Whether a field of this type would name only records that there are, and not contain its holder.
fn can_hold(types: Types, holder: Str, type: Type) -> Bool {
  match type {
    :record(name) => types.records.has(name) and name > holder
    :array(element, _) => can_hold(types, holder, element)
    :link(target, _) => can_hold(types, "", target)
    else => true
  }
}

fn add_field_note(edit rng: Rng, original: Types, edit types: Types) {
  owner = pick(edit rng, types.records.keys())
  source = if original.records.has(owner) {
    copy owner
  } else {
    pick(edit rng, original.records.keys())
  }

  (was, type) = pick(edit rng, fields_in(original, source))
  places = fields_in(types, owner)
  alike = places.filter(((_, held)) => model.is_same_kind(type, held))
  var now = pick(edit rng, if alike.is_empty() or rng.chance(0.15) { places } else { alike }).0
  name = "n{rng.below(4)}"
  match rng.below(4) {
    0 | 1 if can_hold(types, owner, type) and not places.any(((path, _)) => path == name) => {
      types.records[owner].push(Field { name, type, default: 1 })
      now = name
    }
    2 => types.notes.push(Note { owner, was: now, now: was })
    else => {}
  }

  types.notes.push(Note { owner, was, now })
  if rng.chance(0.3) and types.records[owner].size > 1 {
    types.records[owner].retain(field => field.name != was.cut('.').0)
  }
}

fn add_note(edit rng: Rng, original: Types, edit types: Types) {
  match rng.below(16) {
    0 => {
      (was, now) = (pick(edit rng, original.records.keys()), pick(edit rng, types.records.keys()))
      types.notes.extend([Note { owner: "", was: now, now: was }, Note { owner: "", was, now }])
    }
    1 | 2 | 3 => {
      owner = pick(edit rng, enum_names)
      now = pick(edit rng, types.enums[owner])
      types.notes.push(Note { owner, was: pick(edit rng, choice_names), now })
    }
    else => add_field_note(edit rng, original, edit types)
  }
}

// Whether a note would be a mistake, beside those that the types have.
fn is_mistake(types: Types, note: Note) -> Bool {
  others = types.notes.filter(other => other.owner == note.owner)
  if others.any(other => other.was == note.was) { return true }
  if types.enums.get(note.owner) is some(choices) { return not choices.has(note.now) }
  if others.any(other => other.now == note.now) { return true }
  if note.owner == "" { return not types.records.has(note.now) }
  not fields_in(types, note.owner).any(((path, _)) => path == note.now)
}

// Makes an edit with notes. Those of earlier edits often stay in.
pub fn regrouped(edit rng: Rng, original: Types) -> Types {
  var types = if rng.chance(0.5) { edited(edit rng, original) } else { copy original }
  if rng.chance(0.3) { types.notes.clear() }
  for now in types.records.keys() {
    if original.records.has(now) or rng.chance(0.25) { continue }
    types.notes.push(Note { owner: "", was: now.trim_suffix("2"), now })
  }

  for _ in 0..rng.below(8) { add_note(edit rng, original, edit types) }
  for note in replace(edit types.notes, []).reversed() {
    if not is_mistake(types, note) { types.notes.push(note) }
  }

  types
}

// Gives a field or a choice a name that's new, and leaves in each note that then isn't a mistake.
pub fn renamed(original: Types, rename: Note) -> Types {
  var types = Types { ..original, notes: [rename] }
  if edit types.enums.get(rename.owner) is some(choices) {
    for edit choice in choices {
      if choice == rename.was { choice = rename.now }
    }
  } else {
    for edit field in types.records[rename.owner] {
      if field.name == rename.was { field.name = rename.now }
    }
  }

  for note in original.notes {
    var kept = copy note
    if note.owner == rename.owner and note.now.cut('.').0 == rename.was {
      kept.now = rename.now + note.now[rename.was.size..]
    }

    if not is_mistake(types, kept) { types.notes.push(kept) }
  }

  types
}

// A rename of one of the fields or choices that have notes, if there are any.
pub fn new_rename(edit rng: Rng, types: Types) -> Note? {
  note = try rng.choice(types.notes.filter(each => each.owner != ""))
  Note { ..note, was: note.now.cut('.').0, now: "m{rng.next()}" }
}
