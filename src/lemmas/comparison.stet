// The lemmas that the proofs in comparison.stet and proved.stet use.

part of comparison

// The laws in proved.stet rest on this: a measurement depends only on the segments that count.
pub proof fn what_counts_settles_the_measurement(
  a: [Segment],
  b: [Segment],
  c: [Segment],
  d: [Segment],
) {
  require same_segments_count(a, c), same_segments_count(b, d)
  claim if measure(a, b) returns before {
    if measure(c, d) returns after { are_alike(before, after) }
  }

  if Comparison(a, b) succeeds and Comparison(c, d) succeeds {
    what_counts_settles_the_form(a, c)
    what_counts_settles_the_form(b, d)  // Likewise.
    the_scene_settles_the_measurement(Comparison(a, b), Comparison(c, d))
  }
}

proof fn the_scene_settles_the_measurement(a: Comparison, b: Comparison) {
  require identical(a.scene, b.scene)
  claim are_alike(a.measurement(), b.measurement())
}

// A segment that counts is in the tree, whose edges are all between -1 and 1.
proof fn scale_suits_what_counts(outline: Outline, tree: Tree, scale: Scale) {
  require all_fit(outline.given, F64.max_value()), is_scaled_from(tree, outline.segments, scale)
  claim every index, segment in outline.given {
    if counts(outline.given, index) { is_suited(key_of(segment), scale) }
  }
}
