// Only the kind of change matters to `choose`, which is given the span too.
fn choose_for_resize(gaps: Gaps, region: List<u8>, at: Offset, span: Span) -> Placement {
  choose(gaps, region, at, :resize(0), span)
}

// Where the chunk at `at` would be if it were resized to `span` bytes.
fn offset_for(gaps: Gaps, region: List<u8>, at: Offset, span: Span) -> Offset? {
  match choose_for_resize(gaps, region, at, span) {
    :stay => at
    :move(destination) => destination.at
    :no_room => none
  }
}

test "a chunk stays put if it can, and goes further off if the gap before it offers less" {
  var region = List.filled(256, u8(0))
  var gaps = Gaps.new(edit region)
  near = try gaps.reserve(edit region, 16)
  at = try gaps.reserve(edit region, 64)
  far = (try gaps.reserve(edit region, 16)) + 16
  gaps.release(edit region, near)
  expect [64, 80, 96, 160, 176].map(span => offset_for(gaps, region, at, span))
    == [some(at), some(far), some(far), some(far), none]
}

test "a chunk that has to move gets room to double, or else the largest gap" {
  var region = List.filled(64 + 128 + 256 + 4 * 16, u8(0)), holes = List<Offset>()
  var gaps = Gaps.new(edit region)
  at = try gaps.reserve(edit region, 16)
  for span in [64, 128, 256] {
    _ = try gaps.reserve(edit region, 16)
    holes.push(try gaps.reserve(edit region, span))
  }

  for hole in holes { gaps.release(edit region, hole) }
  for (span, index) in [(32, 0), (48, 1), (64, 1), (128, 2), (144, 2)] {
    expect offset_for(gaps, region, at, span) == holes[index]
  }
}

test "a chunk that grows by a small step goes to a gap's end, and shares any that's headroom" {
  var region = List.filled(1024, u8(0))
  var gaps = Gaps.new(edit region)
  at = try gaps.reserve(edit region, 64)
  neighbor = try gaps.reserve(edit region, 960)

  (kind, gap_span, to) = each(
    (GapKind.ordinary, 512, 784),
    (GapKind.headroom, 512, 784),
    (GapKind.ordinary, 144, 880),
    (GapKind.headroom, 144, 912),
  )

  gaps.trim(edit region, neighbor, 960 - gap_span, kind)
  fit = Fit { gap: 1024 - gap_span, span: 80 }
  expect choose_for_resize(gaps, region, at, 80)
    == :move(Destination { fit, at: to, kind_after: :headroom })
}
