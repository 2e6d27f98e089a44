// The reasons why a migration of a sound buffer can be refused.
import ./losses { Loss }

// Links and their targets are named by where they are in the old buffer, as in
// "Board@16.cells[2][3]", which is an element of the Board at byte 16.
pub type Refusal =
  // A required link, and its target, which would be removed.
  | target_removed(Text, Text)
  // A required link, and its target, which is in an object that was freed.
  | target_freed(Text, Text)
  // A required link, and its target, whose new type isn't the one that the link is declared with.
  | target_retyped(Text, Text)
  // A required link that would be empty, because it's new or is empty now.
  | link_empty(Text)
  | too_large
  // There's been a commit or an undo since the preview was made, or it's for another world.
  | outdated_preview
  // The objects have changed since the preview, which doesn't list all of this loss.
  | loses_more(Loss)
  // Objects or roots were added since the preview, and a commit would now need this many bytes.
  | needs_more_memory(Int)
  // The preview's `extra_memory`, and the commit's limit, which is lower.
  | over_memory_limit(Int, Int)

Refusal is Shown {
  fn text(self) -> Text {
    match self {
      :target_removed(link, target) =>
        "{link} is required, and its target {target} would be removed"
      :target_freed(link, target) => "{link} is required, and its target {target} was freed"
      :target_retyped(link, target) =>
        "{link} is required, and its target {target} would have the wrong type"
      :link_empty(link) => "{link} is required, and would be empty"
      :too_large => "the new buffer would take over 2^48 bytes"
      :outdated_preview =>
        "the preview is from before a migration or an undo, or from another world"
      :loses_more(loss) => "more would be lost than the preview said ({loss})"
      :needs_more_memory(size) =>
        "{size.with_commas()} bytes are needed, which is more than the preview said"
      :over_memory_limit(size, limit) =>
        "{size.with_commas()} bytes are needed, which is over the limit of {limit.with_commas()}"
    }
  }
}
