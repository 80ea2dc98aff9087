// The lemmas that the proofs in outline.stet use.

part of outline

// Comparing the standard forms is the same as comparing what the caller gave.
pub proof fn Outline.forms_compare(self, other: Outline) {
  require all_fit(@given, F64.max_value()), all_fit(other.given, F64.max_value())
  claim has_all_that_count(@given, other.given)
    == every segment in other.segments { @segments.has(segment) }

  prove every i in 0..@segments.size {
    every j in 0..other.segments.size {
      (@segments[i] == other.segments[j])
        == is_same(other.given[other.origins[j].index], @given[@origins[i].index])
    }
  } by {
    same_has_same_form(@given[@origins[i].index], other.given[other.origins[j].index])
  }

  @has_a_form_for_each()
  other.has_a_form_for_each()  // Likewise.

  prove every j in 0..other.segments.size {
    if has_all_that_count(@given, other.given) { @segments.has(other.segments[j]) }
  } by {
    wanted = other.given[other.origins[j].index]
    prove any origin in @origins { is_same(wanted, @given[origin.index]) }
  }

  prove every j in 0..other.segments.size {
    if @segments.has(other.segments[j]) {
      any given in @given {
        is_same(other.given[other.origins[j].index], given) and not is_strokes_pause(given, @given)
      }
    }
  }
}

// Each given segment is a stroke's pause, or is the same as one that has a standard form.
proof fn Outline.has_a_form_for_each(self) {
  require all_fit(@given, F64.max_value())
  claim every index in 0..@given.size {
    is_strokes_pause(@given[index], @given)
      or any origin in @origins { @given[origin.index] == @given[index] }
  } by {
    nothing_is_lost(@given, index)
  }
}

proof fn same_has_same_form(a: Segment, b: Segment) {
  require ends_fit(a, F64.max_value()), ends_fit(b, F64.max_value())
  claim (segment_of(key_of(a)) == segment_of(key_of(b))) == is_same(b, a)

  form_keeps_its_key(a)
  form_keeps_its_key(b)
  keys_match_points(a.start, b.start)
  keys_match_points(a.start, b.end)
  keys_match_points(a.end, b.start)
  keys_match_points(a.end, b.end)
}

// Reversing some segments and then shuffling them doesn't change which ones count.
pub proof fn rearranging_keeps_what_counts(
  original: [Segment],
  turned: [Segment],
  shuffled: [Segment],
) {
  require differ_in_direction(original, turned), is_permutation(turned, shuffled)

  claim same_segments_count(original, shuffled)

  prove identical(original.map(key_of), turned.map(key_of))

  permutation_map(turned, shuffled, key_of)
  prove every key: SegmentKey { times_counted(original, key) == times_counted(shuffled, key) }
}

pub proof fn what_counts_settles_the_form(one: [Segment], other: [Segment]) {
  require same_segments_count(one, other)
  claim identical(Outline(one).segments, Outline(other).segments)

  a = sorted_entries(one).map(entry => entry.key)
  b = sorted_entries(other).map(entry => entry.key)
  permutation_sorted(a, b, comes_before)
}
