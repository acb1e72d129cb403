// Each span is whole, or is cut off by one of the two walls.
part of area

proof fn span_has_a_kind(span: Span, length: Side, block_length: Side, shift: Int, edges: Edges) {
  spec first = shift.floor_mod(block_length)

  require is_span(span, length, block_length, shift, edges)

  claim if span.start.floor_mod(block_length) == first {
    span.start >= first
      and (span.length == block_length or span.length == (length - first) % block_length)
  }
}
