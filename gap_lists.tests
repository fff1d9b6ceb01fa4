test "a gap that fits is found behind a smaller one of its class" {
  var region = List.filled(1040 + 16 + 1024, u8(0))
  var gaps = Gaps.new(edit region)
  larger = try gaps.reserve(edit region, 1040)
  _ = try gaps.reserve(edit region, 16)
  smaller = try gaps.reserve(edit region, 1024)
  gaps.release(edit region, larger)
  gaps.release(edit region, smaller)
  expect gaps.reserve(edit region, 1040) == larger
  expect gaps.reserve(edit region, 1040) is none
}

test "a search brings forward the gaps that fit, as far beyond its find as it had come" {
  // These are in the order of their list.
  gap_spans = [1024, 1024, 1024, 1040, 1040, 1024, 1040, 1040]
  var region = List.filled(gap_spans.sum() + 8 * 16, u8(0)), chunks = List<Offset>()
  var gaps = Gaps.new(edit region)
  for span in gap_spans {
    chunks.push(try gaps.reserve(edit region, span))
    _ = try gaps.reserve(edit region, 16)
  }

  kind = each(GapKind.all)
  for chunk in reverse chunks { gaps.release(edit region, chunk, kind) }
  for index in [3, 6, 4, 7] { expect gaps.reserve(edit region, 1040) == chunks[index] }
  expect gaps.reserve(edit region, 1040) is none
}

test "headroom is reserved last, from the largest, and is still headroom once it has grown" {
  var region = List.filled(96 + 32 + 160 + 272, u8(0)), chunks = List<Offset>()
  var gaps = Gaps.new(edit region)
  for span in [96, 32, 160, 272] { chunks.push(try gaps.reserve(edit region, span)) }
  gaps.trim(edit region, chunks[0], 64, :headroom)
  gaps.trim(edit region, chunks[2], 32, :headroom)
  gaps.trim(edit region, chunks[3], 16)
  gaps.release(edit region, chunks[1])

  for (span, at) in [(64, 304), (192, 368), (64, 160), (64, 224), (64, 64)] {
    expect gaps.reserve(edit region, span) == at
  }
}

// The smallest span in each class, from class 1 up. It's worked out here without `class_of`.
fn class_floors() -> List<Int> {
  var floors = List<Int>(), span = 16, step = 16
  while span < 1 << 32 {
    floors.push(span)
    span += step
    if span == 64 * step { step *= 2 }
  }

  floors
}

test "a gap of any class is found by whatever fits it, and by nothing larger" {
  floors = class_floors()
  expect floors.size == class_count - 1

  var region = List.filled(spans.max_span, u8(0))
  kind = each(GapKind.all)
  for index, floor in floors {
    ceiling = (floors.get(index + 1) else (1 << 32)) - grain
    for gap in [floor, ceiling] {
      var gaps = Gaps.new(edit region[..gap])
      for span in [grain, floor, gap] {
        expect gaps.reserve(edit region[..gap], span) == 0
        gaps.release(edit region[..gap], 0, kind)
        if gap < spans.max_span { expect gaps.reserve(edit region[..gap], gap + grain) is none }
      }
    }
  }
}
