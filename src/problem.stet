// Why a call was refused. A refused call changes nothing.
pub type Problem =
  | negative_size(Int)
  | bad_alignment(Int)
  | too_large_for_chunk(Int)
  | bad_link(Int)  // The link's offset.
  | no_such_object
  | component_absent
  | component_present
  | wrong_size(Int, Int)  // The component's size, and the number of bytes that were given.

Problem is Shown {
  fn text(self) -> Text {
    match self {
      :negative_size(size) => "a component can't have a size of {size} bytes"
      :bad_alignment(alignment) => "an alignment has to be a power of two, and {alignment} isn't"
      :too_large_for_chunk(chunk_size) => "one object wouldn't fit in a chunk_size of {chunk_size}"
      :bad_link(offset) => "the link at {offset} isn't inside its component, or overlaps another"
      :no_such_object => "the object isn't in this scene"
      :component_absent => "the object doesn't have that component"
      :component_present => "the object already has that component"
      :wrong_size(size, given) => "the component has {size} bytes, but {given} were given"
    }
  }
}
