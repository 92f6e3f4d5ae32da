part of trace_files

// The first offset from `start` on where no line is cut in two.
spec fn cut_from(contents: [u8], start: Int) -> Int {
  claim if 0 <= start <= contents.size { result >= start and readings.is_cut(contents, result) }
  claim every at in start..result { not readings.is_cut(contents, at) }

  if not 0 < start <= contents.size { return start }
  min(start + contents[start - 1..].find_or_end('\n'), contents.size)
}

// What the lines say that begin from `start` on and before `end`.
spec fn lines_begun(contents: [u8], start: Int, end: Int, cache: Cache) -> Reading {
  readings.of_part(contents, cut_from(contents, start), cut_from(contents, end), cache.line_bits)
}

spec fn in_pieces(contents: [u8], starts: [Size], piece_bytes: Int, cache: Cache) -> Reading {
  start = starts.last() else return Reading {}
  in_pieces(contents, starts[..starts.size - 1], piece_bytes, cache)
    .then(lines_begun(contents, start, min(start + piece_bytes, contents.size), cache))
}

// Whatever their size, the pieces lose no line and repeat none.
proof fn pieces_join(contents: [u8], starts: [Size], piece_bytes: Int, cache: Cache) {
  require piece_bytes > 0,
    every number, start in starts { start == number * piece_bytes and start < contents.size }

  spec end = min(starts.size * piece_bytes, contents.size)
  claim in_pieces(contents, starts, piece_bytes, cache) == lines_begun(contents, 0, end, cache)
  claim end < contents.size
    or lines_begun(contents, 0, end, cache) == readings.of_file(contents, cache.line_bits)

  if starts.last() is some(start) {
    pieces_join(contents, starts[..starts.size - 1], piece_bytes, cache)
    readings.join_parts(
      contents,
      0,
      cut_from(contents, start),
      cut_from(contents, end),
      cache.line_bits,
    )
  }
}
