import random

test "gaps merge in whatever order their chunks are released" {
  var region = List.filled(96, u8(0))
  var gaps = Gaps.new(edit region)
  var chunks = List<Offset>()
  for _ in 0..3 { chunks.push(try gaps.reserve(edit region, 32)) }
  expect gaps.reserve(edit region, 16) is none

  order = each([0, 1, 2], [0, 2, 1], [1, 0, 2], [1, 2, 0], [2, 0, 1], [2, 1, 0])
  for index in order { gaps.release(edit region, chunks[index]) }
  expect gaps.reserve(edit region, 96) == 0
}

test "what's trimmed from a chunk is free, and merges with the gap after it" {
  var region = List.filled(96, u8(0))
  var gaps = Gaps.new(edit region)
  at = try gaps.reserve(edit region, 96)
  region[4..].fill(7)
  for span in [96, 80, 32] {
    gaps.trim(edit region, at, span)
    expect gaps.free_bytes == 96 - span and region[4..span].all(byte => byte == 7)
  }

  expect gaps.reserve(edit region, 64) == 32
}

test "an extended chunk takes the gap after it, and still merges with the one before" {
  var region = List.filled(96, u8(0))
  var gaps = Gaps.new(edit region)
  first = try gaps.reserve(edit region, 32)
  at = try gaps.reserve(edit region, 32)
  gaps.release(edit region, first)
  region[at + 4..at + 32].fill(7)

  span = each(48, 64)
  gaps.extend(edit region, at, span, :ordinary)
  expect gaps.free_bytes == 96 - span and region[at + 4..at + 32] == [7; 28]
  gaps.release(edit region, at)
  expect gaps.reserve(edit region, 96) == 0
}

test "a chunk moves with its contents, into the gap before it or one further off" {
  var region = List.filled(256, u8(0))
  var gaps = Gaps.new(edit region)
  near = try gaps.reserve(edit region, 16)
  at = try gaps.reserve(edit region, 64)
  far = (try gaps.reserve(edit region, 16)) + 16
  gaps.release(edit region, near)
  contents = List.filled_by(60, index => u8(index))
  region[at + 4..at + 64].copy_from(contents)

  (gap, to) = each((near, near), (far, far), (far, far + 48), (far, far + 96))
  gaps.move(edit region, at, Destination {
    fit: Fit { gap, span: 64 },
    at: to,
    kind_after: :ordinary,
  })

  expect region[to + 4..to + 64] == contents and gaps.free_bytes == 176
  gaps.release(edit region, to)
  expect gaps.reserve(edit region, 160) == far
  expect gaps.reserve(edit region, 80) == near
}

data Chunk { at: Int, span: Int, filler: u8 }

// The first and the last `size` bytes after a chunk's tag, or all of those if it has fewer.
fn Chunk.ends(self, size: Size) -> [(Int, Int); 2] {
  (start, end) = (@at + tag_size, @at + @span)
  [(start, min(start + size, end)), (max(end - size, start), end)]
}

// The distance between each chunk and the next, which is negative if they overlap.
fn spaces_around(chunks: [Chunk], region_size: Int) -> List<Int> {
  var spaces = List<Int>(), end = 0
  for chunk in chunks.sorted_by(chunk => chunk.at) {
    spaces.push(chunk.at - end)
    end = chunk.at + chunk.span
  }

  spaces + [region_size - end]
}

// Reserves and releases chunks at random. Each has up to `filled` bytes written at either end,
// which have to be there when it's released. `draw_span` is given the spaces between the chunks.
fn expect_random_chunks_fit(
  seed: u32,
  region_size: Span,
  filled: Size,
  draw_span: fn(edit random.Rng, [Int]) -> Span,
) {
  var rng = random.new(seed), region = List.filled(region_size, u8(0)), chunks = List<Chunk>()
  var gaps = Gaps.new(edit region), spaces = spaces_around(chunks, region_size)
  for _ in 0..300 {
    if chunks.is_empty() or rng.chance(0.6) {
      span = draw_span(edit rng, spaces)
      reserved = gaps.reserve(edit region, span)
      expect (reserved is not none) == spaces.any(space => space >= span)
      at = reserved else continue
      chunk = Chunk { at, span, filler: u8(rng.below(256)) }
      for (start, end) in chunk.ends(filled) { region[start..end].fill(chunk.filler) }
      chunks.push(chunk)
    } else {
      chunk = chunks.swap_remove(rng.below(chunks.size))
      for (start, end) in chunk.ends(filled) {
        expect region[start..end] == List.filled(end - start, chunk.filler)
      }

      gaps.release(edit region, chunk.at, if rng.chance(0.3) { :headroom } else { :ordinary })
    }

    spaces = spaces_around(chunks, region_size)
    expect spaces.all(space => space >= 0) and gaps.free_bytes == spaces.sum()
  }

  for chunk in chunks { gaps.release(edit region, chunk.at) }
  expect gaps.reserve(edit region, region_size) == 0
}

test "chunks keep their bytes, and are only refused if there's no space" (seed: u32) {
  region_size = 1 << 15
  expect_random_chunks_fit(seed, region_size, filled: region_size, (edit rng, _) => {
    grain * (1 + rng.below(if rng.chance(0.5) { 4 } else { 200 }))
  })
}

// Every doubling is as likely as any other, so that gaps land in all the words of the bitmap.
fn random_span(edit rng: random.Rng) -> Span {
  grains = 1 << rng.below(28)
  grain * (grains + rng.below(grains))
}

test "chunks of every size share the largest region" (seed: u32) {
  // Only a chunk's ends are written, since filling gigabytes would be slow.
  expect_random_chunks_fit(seed, spans.max_span, filled: 12, (edit rng, spaces) => {
    // A span that's close to a gap's is the one that a wrong class would misjudge.
    near = spaces[rng.below(spaces.size)] + grain * (rng.below(3) - 1)
    if rng.chance(0.3) and grain <= near <= spans.max_span { near } else { random_span(edit rng) }
  })
}
