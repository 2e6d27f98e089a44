// The kinds of data that a migration can lose.

// `subject` is a record ("Cell"), a field ("Cell.color"), an array's elements ("Board.cells[]") or
// a root ("root hint"), by its old name. `count` is how many of its values are lost in that way.
pub data Loss { subject: Text, cause: Cause, count: Int }

pub type Cause =
  | record_removed
  | field_removed
  | field_retyped
  | elements_removed
  | choice_removed(Text)
  | out_of_range
  | rounded
  | link_cleared

Loss is Shown {
  fn text(self) -> Text {
    values = @count.with_noun("value", "values")
    what = match @cause {
      :record_removed => "{@count.with_noun("object", "objects")} dropped with the record"
      :field_removed => "{values} dropped with the field"
      :field_retyped => "{values} reset, as the new type is of another kind"
      :elements_removed => "{@count.with_noun("element", "elements")} cut off the end"
      :choice_removed(choice) => "{values} reset, as {choice} is no longer a choice"
      :out_of_range => "{values} reset, as the new type's range is too small"
      :rounded => "{values} rounded"
      :link_cleared =>
        "{@count.with_noun("link", "links")} cleared, as the target is gone or retyped"
    }

    "{@subject}: {what}"
  }
}

// Returns the first loss that the approved ones don't cover.
pub fn first_unapproved(found: [Loss], approved: [Loss]) -> Loss? {
  claim (result is none) == every loss in found { is_covered(loss, approved) }

  // Each root, field, record and choice can be a loss of its own, so there may be very many.
  var limits = Map<(Text, Cause), Int>()
  limits.reserve(approved.size)
  for at, limit in approved {
    invariant every loss: Loss { is_within(loss, limits) == is_covered(loss, approved[..at]) }

    if not is_within(limit, limits) { limits[(limit.subject, limit.cause)] = limit.count }
  }

  found.first_where(loss => not is_within(loss, limits))
}

fn is_within(loss: Loss, limits: Map<(Text, Cause), Int>) -> Bool {
  limits.get((loss.subject, loss.cause)) is some(limit) and loss.count <= limit
}

pub spec fn is_covered(loss: Loss, approved: [Loss]) -> Bool {
  any limit in approved {
    limit.subject == loss.subject and limit.cause == loss.cause and loss.count <= limit.count
  }
}
