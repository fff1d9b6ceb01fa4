// A hierarchical allocator. Every block has a parent, whole branches are freed or handed over
// together, and any branch can carry a byte limit. A branch is a block and everything under it.

pub module

import printf
import ./family
import ./gaps { Gaps }
import ./header { header_size }
import ./spans { Offset, Span, grain, nowhere }
import ./totals

// A region has room for at least the root's header and label, and its offsets fit in 32 bits.
pub const min_capacity = header_size + grain
pub const max_capacity = spans.max_span

pub type Capacity = Int where min_capacity <= it <= max_capacity

// Totals don't count labels, so a long one would be a way to hold memory that nobody sees.
pub const max_label_size = 255

// Past this depth a printed tree numbers its levels, or a long chain's text would be quadratic.
const max_indented_depth = 32

// A handle for a block. Once the block is freed, the handle never refers to anything again.
// Nothing ties it to one heap, so use it only with the heap that it came from.
pub type Block { at: Offset, serial: u64 }

pub Block is Equal

// Why a call was refused. A call that's refused has changed nothing.
pub type Refusal =
  | freed
  | is_root
  | own_ancestor
  | over_limit(Block)  // The nearest block whose limit is in the way.
  | no_room
  | label_too_long

Refusal is Shown {
  fn text(self) -> Text {
    match self {
      :freed => "the block has been freed"
      :is_root => "the root can't be freed"
      :own_ancestor => "a block can't be moved into its own branch"
      :over_limit(_) => "a branch would hold more than its limit"
      :no_room => "no gap in the heap is large enough"
      :label_too_long => "a label can't be longer than {max_label_size} bytes"
    }
  }
}

// It's unique so that a region is never copied by accident.
pub unique type OwnedHeap {
  region: List<u8>,
  gaps: Gaps,

  // A bit for each grain, set where a block starts. An old handle may point into bytes that a
  // caller has since written, so what looks like a header in the region isn't proof of one.
  starts: List<u8>,

  last_serial: u64,

  // The block that all the others are under. It has no bytes and no parent.
  pub readonly root: Block,
}

// Makes a heap with a region of `capacity` bytes, rounded down to a multiple of 16. It never grows.
pub fn OwnedHeap.new(capacity: Capacity) -> OwnedHeap {
  grains = capacity / grain
  var region = List.filled(grains * grain, u8(0))
  var gaps = Gaps.new(edit region)
  at = gaps.reserve(edit region, min_capacity) else panic("every Capacity has room for the root")
  header.create(edit region, at, serial: 0, size: 0, label: "root")

  starts = List.filled(grains.ceil_div(8), u8(0))
  var heap = OwnedHeap { region, gaps, starts, last_serial: 0, root: Block { at, serial: 0 } }
  heap.starts[start_index(at)] |= start_bit(at)
  heap
}

// Returns a new block of `size` zeros under `parent`.
pub fn OwnedHeap.allocate(edit self, parent: Block, size: Size, label: Str = "") -> Block
    fails Refusal {
  claim if fails { identical(self, old self) }
  claim never allocates

  owner = @locate(parent)
  if label.size > max_label_size { fail :label_too_long }
  @check_limits(owner, nowhere, size)
  span = header.span_for(size, label.size) else fail :no_room
  at = @gaps.reserve(edit @region, span) else fail :no_room

  @last_serial += 1
  @starts[start_index(at)] |= start_bit(at)
  header.create(edit @region, at, @last_serial, size, label)
  family.link(edit @region, at, owner)
  totals.add(edit @region, owner, nowhere, size)
  Block { at, serial: @last_serial }
}

// Makes a block, with everything under it, the newest child of `new_parent`. No bytes move, and
// every handle stays valid.
pub fn OwnedHeap.transfer(edit self, block: Block, new_parent: Block) fails Refusal {
  claim if fails { identical(self, old self) }
  claim never allocates

  top = @locate(block)
  receiver = @locate(new_parent)
  common = family.common_ancestor(@region, top, receiver)
  if common == top { fail :own_ancestor }

  // From `common` up, the totals count the branch already, so a move inside a full one is fine.
  total = header.get(@region, top, :total)
  @check_limits(receiver, common, total)

  giver = header.get(@region, top, :parent)
  totals.add(edit @region, giver, common, -total)
  totals.add(edit @region, receiver, common, total)
  family.unlink(edit @region, top)
  family.link(edit @region, top, receiver)
}

// Limits a branch's total, or with none lifts its limit. A limit below the total is refused.
pub fn OwnedHeap.set_limit(edit self, block: Block, limit: Size?) fails Refusal {
  claim if fails { identical(self, old self) }
  claim never allocates

  at = @locate(block)
  if limit is some(bytes) and header.get(@region, at, :total) > bytes { fail :over_limit(block) }
  header.set_limit(edit @region, at, limit)
}

// Frees a block and everything under it. Each block is shown to `report` just before it goes:
// children before their parent, and newer siblings before older ones. Its view is as it was when
// this call began.
pub fn OwnedHeap.free(edit self, block: Block, report: fn(View)) fails Refusal {
  claim fails == (not (old self).has(block) or block == old @root)
  claim if fails { identical(self, old self) }

  top = @locate(block)
  if block == @root { fail :is_root }

  parent = header.get(@region, top, :parent)
  totals.add(edit @region, parent, nowhere, -header.get(@region, top, :total))
  family.unlink(edit @region, top)
  @release_descendants(top, report)
  @release(top, report)
}

// Like `free`, but keeps the block itself. Given the root, it empties the heap.
pub fn OwnedHeap.free_children(edit self, block: Block, report: fn(View)) fails Refusal {
  claim fails == not (old self).has(block)
  claim if fails { identical(self, old self) }

  top = @locate(block)
  held_below = header.get(@region, top, :total) - header.get(@region, top, :size)
  totals.add(edit @region, top, nowhere, -held_below)
  @release_descendants(top, report)
  header.set(edit @region, top, :newest_child, nowhere)
}

// The links and totals inside the branch aren't kept up, since all of it is going.
fn OwnedHeap.release_descendants(edit self, top: Offset, report: fn(View)) {
  var at = family.newest_leaf(@region, top)
  while at != top {
    next = family.next_children_first(@region, at)
    @release(at, report)
    at = next
  }
}

fn OwnedHeap.release(edit self, at: Offset, report: fn(View)) {
  report(View { region: @region, at })
  @starts[start_index(at)] &= ~start_bit(at)
  @gaps.release(edit @region, at)
}

// Returns false once the block has been freed.
pub fn OwnedHeap.has(self, block: Block) -> Bool {
  @starts.get(start_index(block.at)) is some(bits)
    and (bits & start_bit(block.at)) != 0
    and header.serial_of(@region, block.at) == block.serial
}

// Returns the block's own bytes, to read or to change in place.
pub fn OwnedHeap.bytes(self, block: Block) -> edit [u8] fails Refusal {
  header.bytes_of(edit @region, @locate(block))
}

pub fn OwnedHeap.view(self, block: Block) -> View fails Refusal {
  View { region: @region, at: @locate(block) }
}

// Visits each block of a branch with its depth below `block`: parents before their children, and
// older siblings before newer ones. It stops at the first call that fails.
pub fn OwnedHeap.walk<E>(self, block: Block, visit: fn(View, Size) fails E) fails Refusal | E {
  family.walk(@region, @locate(block), (at, depth) => visit(View { region: @region, at }, depth))
}

// Returns who holds what in a branch, with a line for each block.
pub fn OwnedHeap.tree(self, block: Block) -> Text fails Refusal {
  var out = ""
  @walk(block, (view, depth) => {
    if depth > 0 { out.push('\n') }
    for _ in 0..min(depth, max_indented_depth) { out.add("  ") }
    if depth > max_indented_depth { out.add("[depth {depth}] ") }
    view.describe(edit out)
  })

  out
}

// How much of the region no block covers. It may be in several gaps.
pub fn OwnedHeap.free_bytes(self) -> Size { @gaps.free_bytes }

fn OwnedHeap.locate(self, block: Block) -> Offset fails Refusal {
  if not @has(block) { fail :freed }
  block.at
}

fn OwnedHeap.check_limits(self, first: Offset, stop: Offset, extra: Size) fails Refusal {
  if totals.first_over_limit(@region, first, stop, extra) is some(at) {
    fail :over_limit(block_at(@region, at))
  }
}

fn start_index(at: Offset) -> Size { at / grain / 8 }
fn start_bit(at: Offset) -> u8 { u8(1) << (at / grain % 8) }

fn block_at(region: [u8], at: Offset) -> Block {
  Block { at, serial: header.serial_of(region, at) }
}

// Reads one block. It borrows the heap, and copies nothing.
pub type View { region: [u8], at: Offset }

pub fn View.block(self) -> Block { block_at(@region, @at) }
pub fn View.label(self) -> Str { header.label_of(@region, @at) }
pub fn View.bytes(self) -> [u8] { header.bytes_of(@region, @at) }

// The block's own bytes plus its children's totals.
pub fn View.total(self) -> Size { header.get(@region, @at, :total) }

pub fn View.limit(self) -> Size? { header.limit_of(@region, @at) }

// Only the root has none.
pub fn View.parent(self) -> Block? {
  parent = header.get(@region, @at, :parent)
  if parent == nowhere { none } else { block_at(@region, parent) }
}

fn View.describe(self, edit out: Text) {
  // A label may come from a peer, who mustn't be able to add lines of their own.
  label = @label()
  if label.is_empty() { out.add("(block)") } else { out.add(printf.replace_control_chars(label)) }
  out.add(": {@bytes().size} own, {@total()} total")
  if @limit() is some(limit) { out.add(", limit {limit}") }
}
