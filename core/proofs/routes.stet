// Why no two values are sent to one place.

part of routes

pub spec fn are_same(a: [Names], b: [Names]) -> Bool {
  (every names in a { b.has(names) }) and every names in b { a.has(names) }
}

// Whether two pairs differ only in how they list their fields.
pub spec fn Pair.is_like(self, other: Pair) -> Bool {
  identical(@before, other.before)
    and identical(@after, other.after)
    and @old_id == other.old_id
    and @new_id == other.new_id
    and are_same(@taken, other.taken)
    and are_same(@filled, other.filled)
}

// No two notes of a record have one old path, or one new path.
pub proof fn notes_are_distinct(pair: Pair, a: Route, b: Route) {
  require pair.applies(a), pair.applies(b)
  claim (a.was == b.was) == (a.now == b.now)
}

pub proof fn finds_note(pair: Pair, path: [Step], note: Route) {
  require pair.acts(note), starts_with(path, note.was)
  require every other: Route {
    if pair.acts(other) and starts_with(path, other.was) { other.was.size <= note.was.size }
  }

  claim pair.note_for(path) == note
}

proof fn like_pairs_act_alike(a: Pair, b: Pair) {
  require a.is_like(b)
  claim every note: Route { a.acts(note) == b.acts(note) }
  claim are_same(a.all_taken(), b.all_taken()) and are_same(a.all_filled(), b.all_filled())
}

proof fn same_fields_have_same_tails(a: [Names], b: [Names], start: [Text]) {
  require are_same(a, b)
  claim are_same(tails(a, start), tails(b, start))
}

pub proof fn like_pairs_agree(a: Pair, b: Pair, path: [Step]) {
  require a.is_like(b)
  decreases path.size
  claim a.counterpart(path) == b.counterpart(path)

  like_pairs_act_alike(a, b)
  if a.note_for(path) is some(note) { finds_note(b, path, note) }

  prove a.route(path) == b.route(path)
  if a.route(path) is some(route) and a.inner(route) is some(x) and b.inner(route) is some(y) {
    // The fields at the route's ends are alike too.
    same_fields_have_same_tails(a.all_taken(), b.all_taken(), route.was)
    same_fields_have_same_tails(a.all_filled(), b.all_filled(), route.now)
    like_pairs_agree(x, y, path[route.was.size..])
  }
}

// A part has none of a field's bytes, unless it's a record that holds the field.
pub spec fn is_outside(schema: Schema, part: Part, field: Part) -> Bool {
  shape = schema.shapes.get(part.shape) else return false
  are_apart(schema, part, field)
    or (shape.kind is :record(_) and shape.height > (schema.shapes.get(field.shape)?.height else 0))
}

// What a note fills gets nothing else.
proof fn avoids_filled(pair: Pair, path: [Step], names: [Text]) {
  require pair.filled.has(names), names.size > 0
  decreases (path.size, 0)
  claim if pair.counterpart(path) is some(part)
      and field_at(pair.after, pair.new_id, names) is some(field) {
    is_outside(pair.after, part, field)
  }

  if pair.route(path) is some(route) {
    route_avoids_filled(pair, route, path[route.was.size..], names)
  }
}

// The same goes for all that's carried along a route that doesn't lead into the filled field.
pub proof fn route_avoids_filled(pair: Pair, route: Route, tail: [Step], names: [Text]) {
  require pair.all_filled().has(names), not names.is_prefix_of(route.now)
  decreases (tail.size, 1)
  claim if pair.inner(route)?.counterpart(tail) is some(part)
      and field_at(pair.after, pair.new_id, route.now) is some(now)
      and field_at(pair.after, pair.new_id, names) is some(field) {
    is_outside(pair.after, part.moved_by(now.at), field)
  }

  if not route.now.is_prefix_of(names) {
    paths.fields_are_apart(pair.after, pair.new_id, route.now, names)
  } else if pair.inner(route) is some(inner) {
    paths.names_split(pair.after, pair.new_id, names, route.now)
    avoids_filled(inner, tail, names[route.now.size..])
  }
}

// Values that take different routes land in different places.
proof fn routes_are_apart(pair: Pair, a: [Step], b: [Step], x: Route, y: Route) {
  require pair.route(a) == x, pair.route(b) == y, x != y, x.now.size <= y.now.size
  require pair.counterpart(a) is not none
  claim pair.counterpart(a) != pair.counterpart(b)

  if pair.note_for(a) is not none and pair.note_for(b) is not none {
    notes_are_distinct(pair, x, y)
  }

  prove x.now != y.now
  prove not y.now.is_prefix_of(x.now)
  if pair.note_for(b) is not none {
    route_avoids_filled(pair, x, a[x.was.size..], y.now)
  } else {
    paths.fields_are_apart(pair.after, pair.new_id, x.now, y.now)
  }
}

// Two different parts of a value never get both the same offset and the same shape.
pub proof fn counterparts_are_distinct(pair: Pair, a: [Step], b: [Step]) {
  require pair.counterpart(a) is not none, pair.counterpart(a) == pair.counterpart(b)
  decreases a.size
  claim a == b

  Pair { before, after, old_id, new_id, .. } = pair
  if a.size == 0 or b.size == 0 { return }
  if a[0] is :element(_) {
    prove a[0] == b[0]
    if child(before, old_id, a[0]) is some(was) and child(after, new_id, a[0]) is some(now) {
      elements = Pair { before, after, old_id: was.shape, new_id: now.shape }
      counterparts_are_distinct(elements, a[1..], b[1..])
    }
  } else if pair.route(a) is some(x) and pair.route(b) is some(y) {
    if x != y and x.now.size <= y.now.size {
      routes_are_apart(pair, a, b, x, y)
    } else if x != y {
      routes_are_apart(pair, b, a, y, x)
    } else if pair.inner(x) is some(inner) {
      counterparts_are_distinct(inner, a[x.was.size..], b[x.was.size..])
    }
  }
}

// The rest of this file is about pairs in which no note applies.

// The pair that a step leads to, if no note has a say in it.
spec fn Pair.step(self, step: Step) -> Pair? {
  (was, now) = (try child(@before, @old_id, step), try child(@after, @new_id, step))
  Pair { before: @before, after: @after, old_id: was.shape, new_id: now.shape }
}

proof fn takes_plain_step(pair: Pair, path: [Step]) {
  require path.size > 0, pair.taken.is_empty(), pair.filled.is_empty()
  require every note: Route { not pair.applies(note) }
  claim pair.counterpart(path)
    == if is_same_kind(pair.before, pair.after, pair.old_id, pair.new_id)
        and child(pair.after, pair.new_id, path[0]) is some(now) {
          pair.step(path[0])?.counterpart(path[1..])?.moved_by(now.at)
        } else {
          none
        }

  prove pair.all_taken().first() is none and pair.all_filled().first() is none

  if path[0] is :field(name) {
    prove pair.route(path) == Route.namesake(name)
    paths.own_field(pair.before, pair.old_id, name)
    paths.own_field(pair.after, pair.new_id, name)
    if pair.inner(Route.namesake(name)) is some(inner) and pair.step(path[0]) is some(plain) {
      like_pairs_agree(inner, plain, path[1..])
    }
  }
}

proof fn is_of_own_kind(schema: Schema, id: ShapeId) {
  require id < schema.shapes.size
  decreases schema.shapes[id].height
  claim is_same_kind(schema, schema, id, id)

  if schema.shapes[id].kind is :array(element, _) { is_of_own_kind(schema, element) }
}

proof fn keeps_own_paths(schema: Schema, id: ShapeId, path: [Step]) {
  spec pair = Pair { before: schema, after: schema, old_id: id, new_id: id }

  decreases path.size

  claim pair.counterpart(path) == part_at(schema, id, path)

  if id < schema.shapes.size { is_of_own_kind(schema, id) }
  if path.size > 0 {
    takes_plain_step(pair, path)
    if child(schema, id, path[0]) is some(first) { keeps_own_paths(schema, first.shape, path[1..]) }
  }
}
