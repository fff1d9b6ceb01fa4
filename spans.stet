// The region is cut into chunks, each of which is a block or a gap. A chunk's span is the number
// of bytes that it covers. Gaps of about the same span share a size class.

// Every chunk starts and ends at a multiple of this.
pub const grain = 16

// Offsets and spans are stored in 32 bits.
pub const max_span = (1 << 32) - grain

pub type Span = Int where 0 <= it < 1 << 32
pub type Offset = Int where 0 <= it < 1 << 32

// The link that leads nowhere. No chunk can start here.
pub const nowhere: Offset = 0xffff_ffff

// What an offset becomes when two places are exchanged, as they are when a block moves.
pub spec fn swapped(at: Offset, first: Offset, second: Offset) -> Offset {
  if at == first { second } else if at == second { first } else { at }
}

pub const class_count = 768

pub type Class = Int where 0 <= it < class_count

// Each span below 1 KiB has a class to itself. After that, each doubling has 32 classes.
pub fn class_of(span: Span) -> Class {
  grains = u32(span) / grain
  shift = (grains >> 6).bit_width()
  shift * 32 + Int(grains >> shift)
}

// Returns the first class whose gaps are all large enough, or class_count if there's none.
pub fn first_sure_class(span: Span) -> Int {
  require span >= grain

  class_of(span - grain) + 1
}

// A search by class never picks a gap that's too small, and never passes over one that would do.
pub proof fn classes_are_in_order(wanted: Span, gap: Span) {
  require wanted >= grain, wanted % grain == 0, gap % grain == 0
  claim if class_of(gap) >= first_sure_class(wanted) { gap >= wanted }
  claim if class_of(gap) < class_of(wanted) { gap < wanted }
}
