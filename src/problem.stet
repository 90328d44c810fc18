// Why a call was refused. A refused call changes nothing.
pub type Problem = negative_size(Int) | bad_alignment(Int) | too_large_for_chunk(Int)

Problem is Shown {
  fn text(self) -> Text {
    match self {
      :negative_size(size) => "a component can't have a size of {size} bytes"
      :bad_alignment(alignment) => "an alignment has to be a power of two, and {alignment} isn't"
      :too_large_for_chunk(chunk_size) => "one object wouldn't fit in a chunk_size of {chunk_size}"
    }
  }
}
