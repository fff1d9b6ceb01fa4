// Decides where a block goes when it's resized or renamed, and whether it then has *headroom*: a
// gap after it that other blocks take last, so that it can go on growing without being copied.
//
// - A block gets headroom when a resize by a small step has to move it.
// - It keeps that while it changes by small steps where it is, and loses it at a larger one.
// - If no ordinary gap will do, another block may take it. One that moves shares it, and a new one
//   is cut from its start, which leaves none.

import ./gaps {
  Destination, Fit, GapKind, Gaps, chunk_facts, kind_of, other_room_is_a_gap, room_is_clear,
  span_at,
}
import ./header { Change }
import ./spans { Offset, Span, grain, max_span }

// What a block has to do to have a new span.
pub type Placement = stay | move(Destination) | no_room

// A label doesn't keep growing, so a block that moves to be renamed gets no headroom.
fn kind_after_moving(change: Change, old_span: Span, span: Span) -> GapKind {
  if change is :resize(_) and is_small_step(old_span, span) { :headroom } else { :ordinary }
}

// What the gap after a block is to be, once the block has changed to `span` where it is.
pub fn kind_after_staying(gaps: Gaps, region: [u8], at: Offset, span: Span) -> GapKind {
  proved require gaps.is_valid(region) and gaps.used.has(at)

  keeps_headroom = gaps.has_headroom(region, at) and is_small_step(span_at(region, at), span)
  if keeps_headroom { :headroom } else { :ordinary }
}

// A larger step costs as much as a move, so headroom would save little.
fn is_small_step(old_span: Span, span: Span) -> Bool { span < 2 * old_span and old_span < 2 * span }

// Says where the block at `at` can have the span that a change gives it. There's only no room if no
// stretch between the other blocks is large enough.
// The region is a List because a thorough test takes a slice for outside input, and damages it.
pub inline fn choose(
  gaps: Gaps,
  region: List<u8>,
  at: Offset,
  change: Change,
  span: Span,
) -> Placement {
  proved require gaps.is_valid(region) and gaps.used.has(at) and span >= grain and span % grain == 0
  claim if span <= gaps.used[at] { result is :stay }
  claim if result is :stay { gaps.has_room(region, at, at, span) }
  claim if result is :move(to) {
    to.at != at and gaps.has_room(region, at, to.at, span) and gaps.can_move(at, to.fit.gap, to.at)
  }

  claim if result is :no_room {
    every start: Offset { not gaps.has_room(region, at, start, span) }
  }

  proof room_is_clear(gaps, region, at)
  room = gaps.room_at(region, at)
  if room >= span { return :stay }

  // In the tightest gap, a block that grows in small steps might have to move at every one.
  roomy = gaps.find_roomy_gap(region, span, preferred: min(2 * span, max_span))
  kind_after = kind_after_moving(change, span_at(region, at), span)

  // The gap before it is as good, if that comes to as much with the room that the block has now.
  if gaps.gap_before(region, at) is some(before) {
    stretch = at + room - before
    if stretch >= if roomy is some(gap) { span_at(region, gap) } else { span } {
      proof if roomy is some(gap) { chunk_facts(gaps, region, gap) }
      proof chunk_facts(gaps, region, before)
      prove span <= stretch and gaps.has_room(region, at, before, stretch)
      to = offset_in(region, before, stretch, span, kind_after)
      return :move(Destination { fit: Fit { gap: before, span }, at: to, kind_after })
    }
  }

  prove every start: Offset {
    if roomy is none and gaps.has_room(region, at, start, span) { not gaps.has_no_gap_of(span) }
  } by {
    other_room_is_a_gap(gaps, region, at, start, span)
  }

  fit = if roomy is some(gap) {
    Fit { gap, span }
  } else {
    gaps.find_tight_gap(region, span) else return :no_room
  }

  proof chunk_facts(gaps, region, fit.gap)
  prove gaps.has_room(region, at, fit.gap, gaps.free[fit.gap])
  to = offset_in(region, fit.gap, span_at(region, fit.gap), span, kind_after)
  :move(Destination { fit, at: to, kind_after })
}

// Places a growing block in the `stretch` bytes from a gap's start. One that's to have headroom
// goes toward their end, so that new blocks can have their start without getting in its way. If the
// gap is another block's headroom, the two share what's left over.
fn offset_in(region: [u8], gap: Offset, stretch: Span, span: Span, kind_after: GapKind) -> Offset {
  proved require gap + 4 <= region.size and span <= stretch and gap + stretch <= max_span
  proved require span % grain == 0 and stretch % grain == 0
  claim gap <= result <= gap + stretch - span and (result - gap) % grain == 0

  is_shared = kind_of(region, gap) == :headroom
  if kind_after == :ordinary and not is_shared { return gap }

  // It gets more than `choose` looks for, so that if it shrinks, the next one can use the gap.
  left_over = stretch - span
  headroom = min(2 * span, if is_shared { left_over / (2 * grain) * grain } else { left_over })
  gap + left_over - headroom
}
