// The lemmas that the proofs in probe.stet use.

part of probe

pub proof fn span_is_capped(probe: Probe, span: Span, target_edge: Int, level: F64) {
  claim if probe.holds_under(Cap { span, target_edge }, level) {
    every position in span.from..=span.to { probe.is_capped(span.edge, position, level) }
  }
}

pub proof fn fractions_keep_order(a: Position, b: Position) {
  require a <= b
  claim fraction_of(a) <= fraction_of(b)
  claim 1.0 - fraction_of(a) >= 1.0 - fraction_of(b)
}

proof fn part_is_no_larger(fraction: F64, whole: F64) {
  require 0.0 <= fraction <= 1.0, 0.0 <= whole, whole.is_finite()
  claim 0.0 <= fraction * whole <= whole
}

proof fn higher_level_caps(probe: Probe, edge: Int, position: Int, low: F64, high: F64) {
  about probe.is_capped(edge, position, low), probe.is_capped(edge, position, high)
  claim if probe.is_capped(edge, position, low) and low <= high {
    probe.is_capped(edge, position, high)
  }
}
