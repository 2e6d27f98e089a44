// A plan says where each part of an old value goes, and what can be lost on the way. It depends on
// the definitions alone. core/planner.stet makes it, core/carry.stet carries values by it, and
// core/relocation.stet follows links through it.

part proofs/plan, proofs/plan_records

import ./losses { Cause }
import ./matching { Schemas }
import ./numbers { Number, Width }
import ./paths { Part, Step, field_at, is_same_kind, part_at, starts_with }
import ./routes { Pair, Route }
import ./rules
import ./schema { Field, Link, Schema, ShapeId }
import ./scope { Holes }

// Positions in `Plan.mappings` and `Plan.risks`.
pub type MappingId = Size
pub type RiskId = Size

// A way to lose data, which a migration counts each time that it happens.
pub data Risk { subject: Text, cause: Cause }

// How a value of an old shape becomes one of a new shape.
pub data Mapping {
  old_shape: ShapeId,
  new_shape: ShapeId,
  old_size: Size,
  new_size: Size,
  // Whether copying its bytes is all that it takes.
  is_copy: Bool,
  holes: ProofOnly<Holes>,
  change: Change,
}

pub type Change =
  | same_scalar
  | number(NumberChange)
  | choices(ChoiceChange)
  | link(LinkChange)
  | array(ArrayChange)
  | record(RecordChange)

// What becomes of an object.
pub type Fate = kept(MappingId) | lost(RiskId)

// A field is `taken` if it doesn't stay as a whole, and notes have taken all or some of it.
pub type FieldFate = kept(MappingId) | lost(RiskId) | taken

pub data NumberChange {
  old_type: Number,
  new_type: Number,
  default_bits: u64,
  rounded: RiskId,
  out_of_range: RiskId,
}

// `choices` has an entry for each old choice.
pub data ChoiceChange { old_width: Width, new_width: Width, choices: List<NewChoice> }
pub data NewChoice { bits: u64, risk: RiskId? }
pub data LinkChange { old_target: ShapeId, new_link: Link, cleared: RiskId }

pub data ArrayChange {
  element: MappingId,
  old_length: Size,
  kept_length: Size,
  cut_off: RiskId,
  addition: Addition?,
}

pub data RecordChange {
  // Each of the old record's own fields, in order, and then each field that a note moves.
  fields: List<FieldChange> = [],
  // How many of those are its own, and the route that each follows.
  own_count: ProofOnly<Size>,
  routes: ProofOnly<List<Route>>,
  // Where each moved field is in that list, by its old offset and shape.
  moves: Box<Map<(Size, ShapeId), Size>>? = none,
  additions: List<Addition> = [],
  // The fields that are lost from nested records which notes have taken the rest of.
  remnants: List<RiskId> = [],
}

pub data FieldChange { old_shape: ShapeId, old_offset: Size, new_offset: Size, fate: FieldFate }

// A run of new values that no old ones fill.
pub data Addition { subject: Text, shape: ShapeId, offset: Size, count: Size, default_bits: u64 }

pub data Plan {
  mappings: List<Mapping> = [],
  risks: Set<Risk> = Set(),
  // The fate of each old record's objects.
  objects: List<Fate> = [],
  record_mappings: Map<(ShapeId, ShapeId), MappingId> = Map(),
  // The mappings of nested records that an outer note reaches into.
  holed_mappings: Map<(ShapeId, ShapeId, Holes), MappingId> = Map(),
}
