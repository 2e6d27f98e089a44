// A slow, plain migration, written from the spec and the README. It calls nothing of the package's.
// Every field and element is known by a path such as "3.cells[1].color", where 3 is its object, and
// a link holds a path. So here a migration only has to say where each path goes.
import reloading { Cause }

pub type Type =
  | number(Text)
  | bool
  | enum(Text)
  | record(Text)
  | array(Type, Int)
  | link(Type, Bool)

// The default is a number, or a position among the choices.
pub data Field { name: Text, type: Type, default: Int }

// The `owner` is the record or the enumeration that has the note, or is "" for a record's own.
pub data Note { owner: Text, was: Text, now: Text }

pub data Types {
  records: Map<Text, List<Field>>,
  enums: Map<Text, List<Text>>,
  notes: List<Note> = [],
}

// A bool is the integer 0 or 1.
pub type Number = int(i128) | float(F64)
pub type Value = number(Number) | choice(Text) | link(Text?)
pub data Object { id: Int, record: Text, is_live: Bool = true }

// `roots` says whether each is required. A root is named by the path that it leads to.
pub data Game {
  types: Types,
  objects: List<Object> = [],
  values: Map<Text, Value> = Map(),
  roots: Map<Text, Bool> = Map(),
}

// The game just before each commit that counts, and whether that was undoable. An undo goes back to
// the last of these, which may be from before some reloads of unchanged definitions.
pub data History { commits: List<(Game, Bool)> = [], is_latest_undone: Bool = false }

// Returns false if the commit doesn't count, since it's an undoable one that edits nothing, and
// there's an earlier one to undo.
pub fn History.add_commit(edit self, before: Game, types: Types, is_undoable: Bool) -> Bool {
  can_undo = @commits.last() is some((_, true)) and not @is_latest_undone
  if can_undo and is_undoable and types.tidy_text() == before.types.tidy_text() { return false }
  @commits.push((before, is_undoable))
  @is_latest_undone = false
  true
}

pub fn History.undo(edit self) -> Game? {
  (before, is_undoable) = try @commits.last()
  if not is_undoable or @is_latest_undone { return none }
  @is_latest_undone = true
  before
}

pub data Part { type: Type, address: Int, default: Int, parent: Text?, field: Text? }

pub fn Type.text(self) -> Text {
  match self {
    :number(name) | :enum(name) | :record(name) => name
    :bool => "bool"
    :array(element, length) => "[{element.text()}; {length}]"
    :link(target, is_required) => "{if is_required { "" } else { "optional " }}link {target.text()}"
  }
}

pub fn Types.default_value(self, type: Type, default: Int) -> Value {
  match type {
    :number(name) => :number(nearest(name, :int(default)) else panic("a default is small"))
    :bool => :number(:int(default % 2))
    :enum(name) => :choice(@enums[name][default % @enums[name].size])
    :array(element, _) => @default_value(element, default)
    :link(_, _) | :record(_) => :link(none)
  }
}

pub fn Types.text(self) -> Text {
  var text = ""
  for name, choices in @enums {
    text.add("enum {name} \{ {choices.map(choice => @with_notes(name, choice)).join(" ")} }\n")
  }

  for name, fields in @records {
    lines = fields.map(field => {
      "{@with_notes(name, field.name)}: {field.type.text()}{@default_text(field.type, field.default)}"
    })

    text.add("record {@with_notes("", name)} \{ {lines.join(", ")} }\n")
  }

  text
}

fn Types.tidy_text(self) -> Text {
  Types { ..self, notes: @notes.sorted_by(note => note.was) }.text()
}

fn Types.with_notes(self, owner: Str, name: Str) -> Text {
  notes = @notes.filter(note => note.owner == owner and note.now.cut('.').0 == name)
  if notes.is_empty() { return name }
  if @enums.has(owner) {
    return "{name} (was {notes.map(note => note.was).join(", ")})"
  }

  "{name} ({notes.map(note => "{note.now.cut('.').1 else ""} was {note.was}").join(", ")})"
}

fn Types.default_text(self, type: Type, default: Int) -> Text {
  if type is :array(element, _) { return @default_text(element, default) }
  match @default_value(type, default) {
    :number(_) => if type is :bool { " = {default % 2 == 1}" } else { " = {default}" }
    :choice(name) => " = {name}"
    :link(_) => ""
  }
}

fn bit_count(number: Str) -> Int {
  number[1..].to_int() else panic("a number's name ends in its bits")
}

fn Types.alignment(self, type: Type) -> Int {
  match type {
    :number(name) => bit_count(name) / 8
    :bool | :enum(_) => 1
    :link(_, _) => 8
    :array(element, _) => @alignment(element)
    :record(name) => @records[name].map(field => @alignment(field.type)).max() else 1
  }
}

// Adds a part and all that's in it, and returns the address just after it.
fn Types.add_parts(self, edit parts: Map<Text, Part>, path: Str, part: Part) -> Int {
  parts[path] = part
  var address = part.address
  match part.type {
    :array(type, length) => for i in 0..length {
      element = Part { type, address, default: part.default, parent: path, field: none }
      address = @add_parts(edit parts, "{path}[{i}]", element)
    }
    :record(record) => for Field { name, type, default } in @records[record] {
      address = address.round_up(@alignment(type))
      field = Part { type, address, default, parent: path, field: name }
      address = @add_parts(edit parts, "{path}.{name}", field)
    }
    else => address += @alignment(part.type)
  }

  address.round_up(@alignment(part.type))
}

// `parts` has every live object, field and element, and `freed` has the others. `addresses` has all
// the objects, by id.
pub data Layout {
  parts: Map<Text, Part>,
  freed: Map<Text, Part>,
  addresses: Map<Int, Int>,
  size: Int,
}

// What a link or a root leads to, which may have been freed.
pub fn Layout.target(self, path: Str) -> Part { @parts.get(path) else @freed[path] }

pub fn Game.layout(self) -> Layout {
  var layout = Layout { parts: Map(), freed: Map(), addresses: Map(), size: 8 }
  for object in @objects {
    address = layout.size + 8
    part = Part { type: :record(object.record), address, default: 0, parent: none, field: none }
    edit parts = if object.is_live { layout.parts } else { layout.freed }
    end = @types.add_parts(edit parts, "{object.id}", part)
    layout.size = end.round_up(8)
    layout.addresses[object.id] = address
  }

  layout
}

// The buffer, with none for the fingerprint, for padding and for a freed object's fields.
pub fn Game.encode(self) -> List<u8?> {
  layout = @layout()
  Layout { parts, addresses, size, .. } = layout
  var bytes = List<u8?>.filled(size, none)
  for object in @objects {
    number = @types.records.keys().find(object.record) else panic("the record is defined")
    put(edit bytes, addresses[object.id] - 8, 4, u64(number))
    put(edit bytes, addresses[object.id] - 4, 4, if object.is_live { 1 } else { 2 })
  }

  for path, value in @values {
    part = parts[path]
    bits: u64 = match (part.type, value) {
      (:number("f32"), :number(:float(float))) => F32(float).bits()
      (_, :number(:float(float))) => float.bits()
      (_, :number(:int(int))) => u64.wrap(int)
      (:enum(name), :choice(choice)) =>
        u64(@types.enums[name].find(choice) else panic("it's a choice"))
      (_, :link(some(target))) => u64(layout.target(target).address)
      else => 0
    }

    put(edit bytes, part.address, @types.alignment(part.type), bits)
  }

  bytes
}

fn put(edit bytes: List<u8?>, at: Int, width: Int, bits: u64) {
  for i in 0..width { bytes[at + i] = bits.le_bytes()[i] }
}

// The nearest number that a type holds, or none if the number is beyond its range.
pub fn nearest(type: Str, number: Number) -> Number? {
  match (type, number) {
    ("f64", :float(_)) => number
    ("f32", :float(float)) => {
      near = F64(F32(float))
      if float.is_finite() and not near.is_finite() { none } else { :float(near) }
    }
    ("f64", :int(int)) => :float(rounded_to_bits(int, 53))
    ("f32", :int(int)) => :float(rounded_to_bits(int, 24))
    (_, :float(float)) => nearest(type, :int(try whole_number(float.round_half_even())))
    (_, :int(int)) => {
      span = i128(1) << bit_count(type)
      low = if type.starts_with("i") { -span / 2 } else { 0 }
      if low <= int < low + span { number } else { none }
    }
  }
}

// Rounds with integers alone, so that the processor's conversion is checked and not repeated.
fn rounded_to_bits(int: i128, precision: Int) -> F64 {
  var exponent = 0
  while int.abs() >> exponent >= 1 << precision { exponent += 1 }
  step = i128(1) << exponent
  (steps, rest) = (Int(int.abs() / step), int.abs() % step)
  goes_up = 2 * rest > step or (2 * rest == step and steps % 2 == 1)
  F64((steps + Int(goes_up)) * if int < 0 { -1 } else { 1 }) * (2.0).powi(exponent)
}

// Returns none for a fraction, NaN, or a number that's far beyond every integer type.
fn whole_number(float: F64) -> i128? {
  if float != float.floor() or float.abs() > 1e25 { return none }
  high = (float / 4_294_967_296.0).floor()
  (i128(try high.to_int()) * 4_294_967_296) + try (float - high * 4_294_967_296.0).to_int()
}

fn is_same_number(a: Number, b: Number) -> Bool {
  match (a, b) {
    (:int(x), :int(y)) => x == y
    (:float(x), :float(y)) => x == y or (x.is_nan() and y.is_nan())
    (:int(int), :float(float)) | (:float(float), :int(int)) => whole_number(float) == int
  }
}

pub fn is_same_kind(before: Type, after: Type) -> Bool {
  if before is :array(a, _) and after is :array(b, _) { return is_same_kind(a, b) }
  before.name == after.name
}

// Where each part of the old game goes.
type Routes {
  old_types: Types,
  new_types: Types,
  before: Map<Text, Part>,
  after: Map<Text, Part> = Map(),
  // The new path of each part that survives. Nothing in a freed object does.
  homes: Map<Text, Text> = Map(),
  // The parts that were sent to a place of another kind.
  retyped: Set<Text> = Set(),
  // The parts that notes have taken, with what their losses are called, and the places they fill.
  taken: Map<Text, Text> = Map(),
  filled: Set<Text> = Set(),
  renames: Set<Text> = Set(),
}

// The new owner's notes that apply to the old one, which has the names that `has` accepts.
fn Routes.notes(self, old_owner: Str, new_owner: Str, has: fn(Str) -> Bool) -> List<Note> {
  added = @new_types.notes.filter(note => {
    note.owner == new_owner and not @old_types.notes.has(Note { ..note, owner: old_owner })
  })

  spent = added.flat_map(rename => @spent_by(rename, old_owner))
  added.filter(note => has(note.was) and not spent.has(note))
}

// The notes that stay spent when a field or a choice is renamed, as they read under its new name.
fn Routes.spent_by(self, rename: Note, old_owner: Str) -> List<Note> {
  old_notes = @old_types.notes.filter(note => note.owner == old_owner)
  if @new_types.enums.get(rename.owner) is some(choices) {
    if choices.has(rename.was) { return [] }
    return old_notes
      .filter(note => note.now == rename.was and choices.has(note.was))
      .map(note => Note { ..rename, was: note.was })
  }

  if rename.was.has('.') or rename.now.has('.') { return [] }
  old_notes.filter_map(note => {
    part = try note.now.strip_prefix("{rename.was}.")
    Note { ..rename, was: note.was, now: "{rename.now}.{part}" }
  })
}

fn Routes.new_record(self, name: Str) -> Text? {
  notes = @notes("", "", was => @old_types.records.has(was))
  if notes.first_where(note => note.was == name) is some(note) { return note.now }
  if @new_types.records.has(name) and not notes.any(note => note.now == name) { name } else { none }
}

fn is_within(path: Str, outer: Str) -> Bool { path == outer or path.starts_with("{outer}.") }

// Outer records are sent first, so all the notes that are known here are outer ones.
fn Routes.is_overruled(self, note: Note, from: Str, to: Str) -> Bool {
  @taken.any((path, _) => path.size > from.size and is_within("{from}.{note.was}", path))
    or @filled.any(path => path.size > to.size and is_within("{to}.{note.now}", path))
}

fn Routes.send(edit self, from: Text, to: Text) {
  was = copy @before[from].type
  now = copy (@after.get(to) else return).type
  if not is_same_kind(was, now) {
    @retyped.add(from)
    return
  }

  expect not @homes.has(from)
  @homes[from] = to
  if was is :array(_, length) {
    for i in 0..length { @send("{from}[{i}]", "{to}[{i}]") }
  }

  :record(record) = was else return
  notes = @notes(record, now.text(), path => @before.has("{from}.{path}"))
  for note in notes {
    @renames.add("{record}.{note.was} -> {note.owner}.{note.now}")
  }

  winners = notes.filter(note => not @is_overruled(note, from, to))
  for note in winners {
    @taken["{from}.{note.was}"] = "{@record_name(from)}.{note.was}"
    @filled.add("{to}.{note.now}")
  }

  for note in winners { @send("{from}.{note.was}", "{to}.{note.now}") }
  for Field { name, .. } in copy @old_types.records[record] {
    if not @taken.has("{from}.{name}") and not @filled.has("{to}.{name}") {
      @send("{from}.{name}", "{to}.{name}")
    }
  }
}

fn Routes.record_name(self, path: Str) -> Text {
  (was, now) = (@before[path].type.text(), @after[@homes[path]].type.text())
  if was == now or @new_record(was) == now { was } else { "({was} as {now})" }
}

fn Routes.subject(self, path: Str) -> Text {
  if @taken.get(path) is some(subject) { return subject }
  part = @before[path]
  parent = part.parent else return part.type.text()
  field = part.field else return "{@subject(parent)}[]"
  "{if @homes.has(parent) { @record_name(parent) } else { @subject(parent) }}.{field}"
}

fn Routes.has_taken_part(self, path: Str) -> Bool {
  @taken.any((taken, _) => taken.starts_with("{path}."))
}

// Returns none if the part survives, or if it's listed with what holds it, or by its pieces.
fn Routes.loss(self, path: Str) -> (Text, Cause)? {
  if @homes.has(path) or @has_taken_part(path) { return none }
  if @retyped.has(path) { return (@subject(path), :field_retyped) }
  parent = @before[path].parent else return (@subject(path), :record_removed)
  if not @homes.has(parent) and not @has_taken_part(parent) { return none }
  if @before[path].field is none { return (@subject(parent), :elements_removed) }
  (@subject(path), :field_removed)
}

// `homes` has the new path of each old part that survives. `renames` only has those that some
// object met.
pub data Outcome {
  game: Game,
  losses: Map<(Text, Cause), Int>,
  homes: Map<Text, Text>,
  renames: Set<Text>,
}

// Returns none if the migration has to be refused.
pub fn Game.migrate(self, types: Types) -> Outcome? {
  var routes = Routes { old_types: @types, new_types: types, before: @layout().parts }
  var game = Game { types }
  for object in @objects {
    if object.is_live and routes.new_record(object.record) is some(record) {
      game.objects.push(Object { ..object, record })
      if record != object.record { routes.renames.add("{object.record} -> {record}") }
    }
  }

  routes.after = game.layout().parts
  for object in game.objects { routes.send("{object.id}", "{object.id}") }
  sources = Map.of_pairs(routes.homes.map((from, to) => (to, from)))
  expect sources.size == routes.homes.size

  var losses = Map<(Text, Cause), Int>()
  for path, _ in routes.before {
    if routes.loss(path) is some(loss) { losses.increment(loss) }
  }

  for path, part in copy routes.after {
    if part.type is :array(_, _) | :record(_) { continue }
    var value = types.default_value(part.type, part.default)
    if sources.get(path) is some(source) {
      (kept, cause) = routes.carry(@values[source], routes.before[source].type.text(), part.type)
      if kept is some(new_value) { value = new_value }
      if cause is some(lost) { losses.increment((routes.subject(source), lost)) }
    }

    if part.type is :link(_, true) and value == :link(none) { return none }
    game.values[path] = value
  }

  for path, is_required in @roots {
    if routes.homes.get(path) is some(home) {
      game.roots[home] = is_required
    } else if is_required {
      return none
    } else {
      losses.increment(("root {path}", :link_cleared))
    }
  }

  Outcome { game, losses, homes: routes.homes, renames: routes.renames }
}

// Returns the new value, unless it has to be the default, and what was lost.
fn Routes.carry(edit self, value: Value, old_type: Text, type: Type) -> (Value?, Cause?) {
  match (type, value) {
    (:number(name), :number(number)) => match nearest(name, number) {
      none => (none, :out_of_range)
      some(near) => (:number(near), if is_same_number(near, number) { none } else { :rounded })
    }
    (:enum(name), :choice(choice)) => {
      if @notes(old_type, name, was => was == choice) is [note] {
        @renames.add("{old_type}.{choice} -> {name}.{note.now}")
        return (:choice(note.now), none)
      }

      if @new_types.enums[name].has(choice) {
        (value, none)
      } else {
        (none, :choice_removed(choice))
      }
    }
    (:link(wanted, _), :link(some(target))) => {
      home = @homes.get(target) else return (none, :link_cleared)
      if @after[home].type == wanted { (:link(home), none) } else { (none, :link_cleared) }
    }
    else => (value, none)
  }
}

test "the model lays out a small game as worked out by hand" {
  fields = [
    Field { name: "x", type: :number("i16"), default: 0 },
    Field { name: "y", type: :link(:number("i16"), true), default: 0 },
  ]
  game = Game {
    types: Types { records: Map.of_pairs([("A", fields.list())]), enums: Map() },
    objects: [Object { id: 0, record: "A" }],
    values: Map.of_pairs([("0.x", Value.number(:int(-2))), ("0.y", Value.link("0.x"))]),
  }

  expect game.types.text() == "record A \{ x: i16 = 0, y: link i16 }\n"
  expect game.encode()[8..].filter_map(byte => byte)
    == [0, 0, 0, 0, 1, 0, 0, 0, 254, 255, 16, 0, 0, 0, 0, 0, 0, 0]
}
