// Reads and writes a World's values by name. A path such as "cells[2][3].color" leads from a Place
// to one inside it, and never goes through a link.

part of reloading

pub type Value = int(i128) | float(F64) | bool(Bool) | choice(Text) | link(Place) | no_link

pub fn World.at(self, start: Place, path: Str) -> Place fails Misuse {
  @check_is_current(start)
  (offset, shape) = @schema.locate(start.shape, path) else fail Misuse.bad_path(path)
  @place(start.address + offset, shape)
}

pub fn World.get(self, start: Place, path: Str = "") -> Value fails Misuse | Damage {
  Place { address, shape: id, .. } = @at(start, path)
  shape = @schema.shapes[id]
  bits = numbers.load(@buffer, address, shape.alignment)
  match shape.kind {
    :number(number) if number.family is :float => :float(number.decode_float(bits))
    :number(number) => :int(number.decode_int(bits))
    :bool => :bool(bits != 0)
    :enum(choices) if bits < u64(choices.size) => :choice(choices.key_at(Int(bits)))
    :enum(_) => fail Damage { address, fault: :bad_choice }
    :link(_) if bits == 0 => :no_link
    :link(link) => {
      if Int.of(bits) is some(target) and @has_room(target, link.target) {
        return :link(@place(target, link.target))
      }

      fail Damage { address, fault: :bad_link }
    }
    :array(_, _) | :record(_) => fail Misuse.wrong_type(shape.name)
  }
}

// Returns where a link leads, or none if it's empty.
pub fn World.follow(self, start: Place, path: Str = "") -> Place? fails Misuse | Damage {
  match @get(start, path) {
    :link(target) => target
    :no_link => none
    else => fail Misuse.wrong_type(@schema.shapes[@at(start, path).shape].name)
  }
}

// A float field takes the nearest number that it can hold, unless a finite one would become
// infinite. Any other value has to fit exactly.
pub fn World.set(edit self, start: Place, path: Str, value: Value) fails Misuse {
  place = @at(start, path)
  if value is :link(target) { @check_is_current(target) }
  shape = @schema.shapes[place.shape]
  bits = encode(shape.kind, value) else fail Misuse.wrong_type(shape.name)
  numbers.store(edit @buffer, place.address, shape.alignment, bits)
}

fn encode(kind: schema.Kind, value: Value) -> u64? {
  match (kind, value) {
    (:number(number), :int(int)) => number.encode_int(int).bits()
    (:number(number), :float(float)) if number.family is :float => number.encode_float(float).bits()
    (:bool, :bool(is_set)) => u64(Int(is_set))
    (:enum(choices), :choice(name)) => u64(try choices.position(name))
    (:link(link), :link(target)) if target.shape == link.target => u64(target.address)
    (:link(link), :no_link) if not link.is_required => 0
    else => none
  }
}
