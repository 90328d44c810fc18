import entities { Problem }

fn message(problem: Problem) -> Text { "{problem}" }

test message {
  :negative_size(-1)       => "a component can't have a size of -1 bytes"
  :bad_alignment(3)        => "an alignment has to be a power of two, and 3 isn't"
  :too_large_for_chunk(64) => "one object wouldn't fit in a chunk_size of 64"
  :bad_link(5)             => "the link at 5 isn't inside its component, or overlaps another"
  :no_such_object          => "the object isn't in this scene"
  :component_absent        => "the object doesn't have that component"
  :component_present       => "the object already has that component"
  :wrong_size(12, 8)       => "the component has 12 bytes, but 8 were given"
}
