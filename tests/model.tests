// A slow, plain migration, written from the spec and the README. It calls nothing of the package's.
// Every field and element is known by a path such as "3.cells[1].color", where 3 is its object, and
// a link holds a path. So here a link needs no repair, and only laying out the bytes is work.
import reloading { Cause }

pub type Type =
  | number(Text)
  | bool
  | enum(Text)
  | record(Text)
  | array(Type, Int)
  | link(Type, Bool)

// The default is a number, or a position among the choices.
pub data Field { name: Text, type: Type, default: Int }
pub data Types { records: Map<Text, List<Field>>, enums: Map<Text, List<Text>> }

// A bool is the integer 0 or 1.
pub type Number = int(i128) | float(F64)
pub type Value = number(Number) | choice(Text) | link(Text?)
pub data Object { id: Int, record: Text, is_live: Bool = true }

// `roots` says whether each is required. A root is named by the path that it leads to.
pub data Game {
  types: Types,
  objects: List<Object> = [],
  values: Map<Text, Value> = Map(),
  roots: Map<Text, Bool> = Map(),
}

pub data Part { type: Type, address: Int, default: Int, parent: Text?, field: Text? }

pub fn Type.text(self) -> Text {
  match self {
    :number(name) | :enum(name) | :record(name) => name
    :bool => "bool"
    :array(element, length) => "[{element.text()}; {length}]"
    :link(target, is_required) => "{if is_required { "" } else { "optional " }}link {target.text()}"
  }
}

pub fn Types.default_value(self, type: Type, default: Int) -> Value {
  match type {
    :number(name) => :number(nearest(name, :int(default)) else panic("a default is small"))
    :bool => :number(:int(default % 2))
    :enum(name) => :choice(@enums[name][default % @enums[name].size])
    :array(element, _) => @default_value(element, default)
    :link(_, _) | :record(_) => :link(none)
  }
}

pub fn Types.text(self) -> Text {
  var text = ""
  for name, choices in @enums { text.add("enum {name} \{ {choices.join(" ")} }\n") }
  for name, fields in @records {
    lines = fields.map(
      field => "{field.name}: {field.type.text()}{@default_text(field.type, field.default)}"
    )
    text.add("record {name} \{ {lines.join(", ")} }\n")
  }

  text
}

fn Types.default_text(self, type: Type, default: Int) -> Text {
  if type is :array(element, _) { return @default_text(element, default) }
  match @default_value(type, default) {
    :number(_) => if type is :bool { " = {default % 2 == 1}" } else { " = {default}" }
    :choice(name) => " = {name}"
    :link(_) => ""
  }
}

fn bit_count(number: Str) -> Int {
  number[1..].to_int() else panic("a number's name ends in its bits")
}

fn Types.alignment(self, type: Type) -> Int {
  match type {
    :number(name) => bit_count(name) / 8
    :bool | :enum(_) => 1
    :link(_, _) => 8
    :array(element, _) => @alignment(element)
    :record(name) => @records[name].map(field => @alignment(field.type)).max() else 1
  }
}

// Adds a part and all that's in it, and returns the address just after it.
fn Types.add_parts(self, edit parts: Map<Text, Part>, path: Str, part: Part) -> Int {
  parts[path] = part
  var address = part.address
  match part.type {
    :array(type, length) => for i in 0..length {
      element = Part { type, address, default: part.default, parent: path, field: none }
      address = @add_parts(edit parts, "{path}[{i}]", element)
    }
    :record(record) => for Field { name, type, default } in @records[record] {
      address = address.round_up(@alignment(type))
      field = Part { type, address, default, parent: path, field: name }
      address = @add_parts(edit parts, "{path}.{name}", field)
    }
    else => address += @alignment(part.type)
  }

  address.round_up(@alignment(part.type))
}

// `parts` has every live object, field and element, and `freed` has the others. `addresses` has all
// the objects, by id.
pub data Layout {
  parts: Map<Text, Part>,
  freed: Map<Text, Part>,
  addresses: Map<Int, Int>,
  size: Int,
}

// What a link or a root leads to, which may have been freed.
pub fn Layout.target(self, path: Str) -> Part { @parts.get(path) else @freed[path] }

pub fn Game.layout(self) -> Layout {
  var layout = Layout { parts: Map(), freed: Map(), addresses: Map(), size: 8 }
  for object in @objects {
    address = layout.size + 8
    part = Part { type: :record(object.record), address, default: 0, parent: none, field: none }
    edit parts = if object.is_live { layout.parts } else { layout.freed }
    end = @types.add_parts(edit parts, "{object.id}", part)
    layout.size = end.round_up(8)
    layout.addresses[object.id] = address
  }

  layout
}

// The buffer, with none for the fingerprint, for padding and for a freed object's fields.
pub fn Game.encode(self) -> List<u8?> {
  layout = @layout()
  Layout { parts, addresses, size, .. } = layout
  var bytes = List<u8?>.filled(size, none)
  for object in @objects {
    number = @types.records.keys().find(object.record) else panic("the record is defined")
    put(edit bytes, addresses[object.id] - 8, 4, u64(number))
    put(edit bytes, addresses[object.id] - 4, 4, if object.is_live { 1 } else { 2 })
  }

  for path, value in @values {
    part = parts[path]
    bits: u64 = match (part.type, value) {
      (:number("f32"), :number(:float(float))) => F32(float).bits()
      (_, :number(:float(float))) => float.bits()
      (_, :number(:int(int))) => u64.wrap(int)
      (:enum(name), :choice(choice)) =>
        u64(@types.enums[name].find(choice) else panic("it's a choice"))
      (_, :link(some(target))) => u64(layout.target(target).address)
      else => 0
    }

    put(edit bytes, part.address, @types.alignment(part.type), bits)
  }

  bytes
}

fn put(edit bytes: List<u8?>, at: Int, width: Int, bits: u64) {
  for i in 0..width { bytes[at + i] = bits.le_bytes()[i] }
}

// The nearest number that a type holds, or none if the number is beyond its range.
pub fn nearest(type: Str, number: Number) -> Number? {
  match (type, number) {
    ("f64", :float(_)) => number
    ("f32", :float(float)) => {
      near = F64(F32(float))
      if float.is_finite() and not near.is_finite() { none } else { :float(near) }
    }
    ("f64", :int(int)) => :float(rounded_to_bits(int, 53))
    ("f32", :int(int)) => :float(rounded_to_bits(int, 24))
    (_, :float(float)) => nearest(type, :int(try whole_number(float.round_half_even())))
    (_, :int(int)) => {
      span = i128(1) << bit_count(type)
      low = if type.starts_with("i") { -span / 2 } else { 0 }
      if low <= int < low + span { number } else { none }
    }
  }
}

// Rounds with integers alone, so that the processor's conversion is checked and not repeated.
fn rounded_to_bits(int: i128, precision: Int) -> F64 {
  var exponent = 0
  while int.abs() >> exponent >= 1 << precision { exponent += 1 }
  step = i128(1) << exponent
  (steps, rest) = (Int(int.abs() / step), int.abs() % step)
  goes_up = 2 * rest > step or (2 * rest == step and steps % 2 == 1)
  F64((steps + Int(goes_up)) * if int < 0 { -1 } else { 1 }) * (2.0).powi(exponent)
}

// Returns none for a fraction, NaN, or a number that's far beyond every integer type.
fn whole_number(float: F64) -> i128? {
  if float != float.floor() or float.abs() > 1e25 { return none }
  high = (float / 4_294_967_296.0).floor()
  (i128(try high.to_int()) * 4_294_967_296) + try (float - high * 4_294_967_296.0).to_int()
}

fn is_same_number(a: Number, b: Number) -> Bool {
  match (a, b) {
    (:int(x), :int(y)) => x == y
    (:float(x), :float(y)) => x == y or (x.is_nan() and y.is_nan())
    (:int(int), :float(float)) | (:float(float), :int(int)) => whole_number(float) == int
  }
}

fn is_same_kind(before: Type, after: Type) -> Bool {
  if before is :array(a, _) and after is :array(b, _) { return is_same_kind(a, b) }
  before.name == after.name
}

data Layouts { before: Map<Text, Part>, after: Map<Text, Part> }

// Nothing in a freed object survives, since neither side has it.
fn Layouts.survives(self, path: Str) -> Bool {
  @before.get(path) is some(a) and @after.get(path) is some(b) and is_same_kind(a.type, b.type)
}

fn Layouts.subject(self, path: Str) -> Text {
  part = @before[path]
  parent = part.parent else return part.type.text()
  field = part.field else return "{@subject(parent)}[]"
  (was, now) = (@before[parent].type.text(), @after[parent].type.text())
  if was == now { "{was}.{field}" } else { "({was} as {now}).{field}" }
}

pub data Outcome { game: Game, losses: Map<(Text, Cause), Int> }

// Returns none if the migration has to be refused.
pub fn Game.migrate(self, types: Types) -> Outcome? {
  var game = Game {
    types,
    objects: @objects.filter(object => object.is_live and types.records.has(object.record)),
  }

  layouts = Layouts { before: @layout().parts, after: game.layout().parts }
  var losses = Map<(Text, Cause), Int>()
  for path, part in layouts.before {
    if layouts.survives(path) { continue }
    parent = part.parent else {
      losses.increment((layouts.subject(path), :record_removed))
      continue
    }

    if not layouts.survives(parent) { continue }
    losses.increment(match (part.field, layouts.after.has(path)) {
      (none, _) => (layouts.subject(parent), Cause.elements_removed)
      (_, true) => (layouts.subject(path), Cause.field_retyped)
      (_, false) => (layouts.subject(path), Cause.field_removed)
    })
  }

  for path, part in layouts.after {
    if part.type is :array(_, _) | :record(_) { continue }
    var value = types.default_value(part.type, part.default)
    if layouts.survives(path) {
      (kept, cause) = carry(@values[path], part.type, types, layouts)
      if kept is some(new_value) { value = new_value }
      if cause is some(lost) { losses.increment((layouts.subject(path), lost)) }
    }

    if part.type is :link(_, true) and value == :link(none) { return none }
    game.values[path] = value
  }

  for path, is_required in @roots {
    if layouts.survives(path) {
      game.roots[path] = is_required
    } else if is_required {
      return none
    } else {
      losses.increment(("root {path}", :link_cleared))
    }
  }

  Outcome { game, losses }
}

// Returns the new value, unless it has to be the default, and what was lost.
fn carry(value: Value, type: Type, types: Types, layouts: Layouts) -> (Value?, Cause?) {
  match (type, value) {
    (:number(name), :number(number)) => match nearest(name, number) {
      none => (none, :out_of_range)
      some(near) => (:number(near), if is_same_number(near, number) { none } else { :rounded })
    }
    (:enum(name), :choice(choice)) if not types.enums[name].has(choice) =>
      (none, :choice_removed(choice))
    (:link(wanted, _), :link(some(target))) => {
      is_kept = layouts.survives(target) and layouts.after[target].type == wanted
      if is_kept { (value, none) } else { (none, :link_cleared) }
    }
    else => (value, none)
  }
}

test "the model lays out a small game as worked out by hand" {
  fields = [
    Field { name: "x", type: :number("i16"), default: 0 },
    Field { name: "y", type: :link(:number("i16"), true), default: 0 },
  ]
  game = Game {
    types: Types { records: Map.of_pairs([("A", fields.list())]), enums: Map() },
    objects: [Object { id: 0, record: "A" }],
    values: Map.of_pairs([("0.x", Value.number(:int(-2))), ("0.y", Value.link("0.x"))]),
  }

  expect game.types.text() == "record A \{ x: i16 = 0, y: link i16 }\n"
  expect game.encode()[8..].filter_map(byte => byte)
    == [0, 0, 0, 0, 1, 0, 0, 0, 254, 255, 16, 0, 0, 0, 0, 0, 0, 0]
}
