// The lemmas that the proofs in farthest.stet use.

part of farthest

proof fn level_is_higher(best: Sample) {
  claim if best.nearest.distance >= 0.0 { best.nearest.distance <= level_of(best) }
}

proof fn level_rises(a: Sample, b: Sample) {
  claim if a.nearest.distance <= b.nearest.distance { level_of(a) <= level_of(b) }
}

proof fn discarding_is_safe(search: Search, highest: Piece) {
  require is_piece(search.probe, highest), highest.ceiling <= level_of(search.best)
  require every piece in search.pieces.items() { piece.ceiling <= highest.ceiling }
  claim is_under(search.probe, highest, level_of(search.best))
  claim every piece in search.pieces.items() {
    is_under(search.probe, piece, level_of(search.best))
  }
}
