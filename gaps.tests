import random

test "gaps merge in whatever order their chunks are released" {
  var region = List.filled(96, u8(0))
  var gaps = Gaps.new(edit region)
  var chunks = List<Offset>()
  for _ in 0..3 { chunks.push(try gaps.reserve(edit region, 32)) }
  expect gaps.reserve(edit region, 16) is none

  order = each([0, 1, 2], [0, 2, 1], [1, 0, 2], [1, 2, 0], [2, 0, 1], [2, 1, 0])
  for index in order { gaps.release(edit region, chunks[index]) }
  expect gaps.reserve(edit region, 96) == 0
}

test "what's trimmed from a chunk is free, and merges with the gap after it" {
  var region = List.filled(96, u8(0))
  var gaps = Gaps.new(edit region)
  at = try gaps.reserve(edit region, 96)
  region[4..].fill(7)
  for span in [96, 80, 32] {
    gaps.trim(edit region, at, span)
    expect gaps.free_bytes == 96 - span and region[4..span].all(byte => byte == 7)
  }

  expect gaps.reserve(edit region, 64) == 32
}

test "an extended chunk takes the gap after it, and still merges with the one before" {
  var region = List.filled(96, u8(0))
  var gaps = Gaps.new(edit region)
  first = try gaps.reserve(edit region, 32)
  at = try gaps.reserve(edit region, 32)
  gaps.release(edit region, first)
  region[at + 4..at + 32].fill(7)

  span = each(48, 64)
  gaps.extend(edit region, at, span, :ordinary)
  expect gaps.free_bytes == 96 - span and region[at + 4..at + 32] == [7; 28]
  gaps.release(edit region, at)
  expect gaps.reserve(edit region, 96) == 0
}

test "a chunk moves with its contents, into the gap before it or one further off" {
  var region = List.filled(256, u8(0))
  var gaps = Gaps.new(edit region)
  near = try gaps.reserve(edit region, 16)
  at = try gaps.reserve(edit region, 64)
  far = (try gaps.reserve(edit region, 16)) + 16
  gaps.release(edit region, near)
  contents = List.filled_by(60, index => u8(index))
  region[at + 4..at + 64].copy_from(contents)

  (gap, to) = each((near, near), (far, far), (far, far + 48), (far, far + 96))
  gaps.move(edit region, at, Destination {
    fit: Fit { gap, span: 64 },
    at: to,
    kind_after: :ordinary,
  })

  expect region[to + 4..to + 64] == contents and gaps.free_bytes == 176
  gaps.release(edit region, to)
  expect gaps.reserve(edit region, 160) == far
  expect gaps.reserve(edit region, 80) == near
}

data Chunk { at: Int, span: Int, filler: u8 }

// The distance between each chunk and the next, which is negative if they overlap.
fn spaces_around(chunks: [Chunk], region_size: Int) -> List<Int> {
  var spaces = List<Int>(), end = 0
  for chunk in chunks.sorted_by(chunk => chunk.at) {
    spaces.push(chunk.at - end)
    end = chunk.at + chunk.span
  }

  spaces + [region_size - end]
}

test "chunks keep their bytes, and are only refused if there's no space" (seed: u32) {
  var rng = random.new(seed), region = List.filled(1 << 15, u8(0)), chunks = List<Chunk>()
  var gaps = Gaps.new(edit region)
  for _ in 0..300 {
    if chunks.is_empty() or rng.chance(0.6) {
      span = grain * (1 + rng.below(if rng.chance(0.5) { 4 } else { 200 }))
      fits = spaces_around(chunks, region.size).any(space => space >= span)
      reserved = gaps.reserve(edit region, span)
      expect (reserved is not none) == fits
      at = reserved else continue
      filler = u8(rng.below(256))
      region[at + 4..at + span].fill(filler)
      chunks.push(Chunk { at, span, filler })
    } else {
      chunk = chunks.swap_remove(rng.below(chunks.size))
      expect region[chunk.at + 4..chunk.at + chunk.span]
        == List.filled(chunk.span - 4, chunk.filler)
      gaps.release(edit region, chunk.at, if rng.chance(0.3) { :headroom } else { :ordinary })
    }

    spaces = spaces_around(chunks, region.size)
    expect spaces.all(space => space >= 0)
    expect gaps.free_bytes == spaces.sum()
  }

  for chunk in chunks { gaps.release(edit region, chunk.at) }
  expect gaps.reserve(edit region, 1 << 15) == 0
}

// Every doubling is as likely as any other, so that gaps land in all the words of the bitmap.
fn random_span(edit rng: random.Rng) -> Span {
  grains = 1 << rng.below(28)
  grain * (grains + rng.below(grains))
}

test "chunks of every size share the largest region" (seed: u32) {
  var rng = random.new(seed), region = List.filled(spans.max_span, u8(0)), chunks = List<Chunk>()
  var gaps = Gaps.new(edit region)
  for _ in 0..300 {
    if chunks.is_empty() or rng.chance(0.6) {
      // A span that's close to a gap's is the one that a wrong class would misjudge.
      spaces = spaces_around(chunks, region.size)
      near = spaces[rng.below(spaces.size)] + grain * (rng.below(3) - 1)
      is_near = rng.chance(0.3) and grain <= near <= region.size
      span = if is_near { near } else { random_span(edit rng) }
      reserved = gaps.reserve(edit region, span)
      expect (reserved is not none) == spaces.any(space => space >= span)
      at = reserved else continue

      // Only its ends are written, since filling gigabytes would be slow.
      filler = u8(rng.below(256))
      region[at + 4..at + grain].fill(filler)
      region[at + span - 12..at + span].fill(filler)
      chunks.push(Chunk { at, span, filler })
    } else {
      chunk = chunks.swap_remove(rng.below(chunks.size))
      end = chunk.at + chunk.span
      expect region[chunk.at + 4..chunk.at + grain] == [chunk.filler; 12]
      expect region[end - 12..end] == [chunk.filler; 12]
      gaps.release(edit region, chunk.at, if rng.chance(0.3) { :headroom } else { :ordinary })
    }

    spaces = spaces_around(chunks, region.size)
    expect spaces.all(space => space >= 0) and gaps.free_bytes == spaces.sum()
  }

  for chunk in chunks { gaps.release(edit region, chunk.at) }
  expect gaps.reserve(edit region, spans.max_span) == 0
}
