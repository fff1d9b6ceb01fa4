import random

test "gaps merge in whatever order their chunks are released" {
  var region = List.filled(96, u8(0))
  var gaps = Gaps.new(edit region)
  var chunks = List<Offset>()
  for _ in 0..3 { chunks.push(try gaps.reserve(edit region, 32)) }
  expect gaps.reserve(edit region, 16) is none

  order = each([0, 1, 2], [0, 2, 1], [1, 0, 2], [1, 2, 0], [2, 0, 1], [2, 1, 0])
  for index in order { gaps.release(edit region, chunks[index]) }
  expect gaps.reserve(edit region, 96) == 0
}

test "a gap that fits is found behind a smaller one of its class" {
  var region = List.filled(1040 + 16 + 1024, u8(0))
  var gaps = Gaps.new(edit region)
  larger = try gaps.reserve(edit region, 1040)
  _ = try gaps.reserve(edit region, 16)
  smaller = try gaps.reserve(edit region, 1024)
  gaps.release(edit region, larger)
  gaps.release(edit region, smaller)
  expect gaps.reserve(edit region, 1040) == larger
  expect gaps.reserve(edit region, 1040) is none
}

data Chunk { at: Int, span: Int, filler: u8 }

// The distance between each chunk and the next, which is negative if they overlap.
fn spaces_around(chunks: [Chunk], region_size: Int) -> List<Int> {
  var spaces = List<Int>(), end = 0
  for chunk in chunks.sorted_by(chunk => chunk.at) {
    spaces.push(chunk.at - end)
    end = chunk.at + chunk.span
  }

  spaces + [region_size - end]
}

test "chunks keep their bytes, and are only refused if there's no space" (seed: u32) {
  var rng = random.new(seed), region = List.filled(1 << 15, u8(0)), chunks = List<Chunk>()
  var gaps = Gaps.new(edit region)
  for _ in 0..300 {
    if chunks.is_empty() or rng.chance(0.6) {
      span = grain * (1 + rng.below(if rng.chance(0.5) { 4 } else { 200 }))
      fits = spaces_around(chunks, region.size).any(space => space >= span)
      reserved = gaps.reserve(edit region, span)
      expect (reserved is not none) == fits
      at = reserved else continue
      filler = u8(rng.below(256))
      region[at + 4..at + span].fill(filler)
      chunks.push(Chunk { at, span, filler })
    } else {
      chunk = chunks.swap_remove(rng.below(chunks.size))
      expect region[chunk.at + 4..chunk.at + chunk.span]
        == List.filled(chunk.span - 4, chunk.filler)
      gaps.release(edit region, chunk.at)
    }

    spaces = spaces_around(chunks, region.size)
    expect spaces.all(space => space >= 0)
    expect gaps.free_bytes == spaces.sum()
  }

  for chunk in chunks { gaps.release(edit region, chunk.at) }
  expect gaps.reserve(edit region, 1 << 15) == 0
}
