part of outline

// If only one piece of the outline lists anything for a session, the whole lists just that.
proof fn listed_in_one_piece(pieces: [List<Row>], level: Level, session: Session, at: Int) {
  require every i, piece in pieces { i == at or listed(piece, level, session) == [] }
  claim listed(pieces.flat_map(it => it), level, session)
    == if 0 <= at < pieces.size { listed(pieces[at], level, session) } else { [] }

  if pieces.size > 0 {
    spec last = pieces.size - 1
    listed_in_one_piece(pieces[..last], level, session, at)
  }
}
