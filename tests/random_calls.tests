// Makes random calls on a heap and on a plain model of it, and compares the two after each.
import ownedheap {
  Block, Capacity, HeapId, OwnedHeap, Refusal, View, min_capacity, offset_of, region_of,
}
import random
import ./model { Model, Outcome }

// A heap and the model, side by side. The model knows a block by its position in `blocks`.
type Pair {
  heap: OwnedHeap,
  model: Model,
  blocks: List<Block>,
  replaced: List<Block> = [],  // The handles that resizes and renames have replaced.
}

fn Pair.new(capacity: Capacity, id: HeapId) -> Pair {
  heap = OwnedHeap.new(capacity, id)
  root = heap.root
  Pair { heap, model: Model {}, blocks: [root] }
}

fn Pair.id_of(self, block: Block) -> Int { @blocks.find(block) else panic("an unknown block") }

fn Pair.outcome_of(edit self, call: fn(edit OwnedHeap) fails Refusal) -> Outcome {
  call(edit @heap) catch refusal {
    return match refusal {
      :freed => :freed
      :is_root => :is_root
      :own_ancestor => :own_ancestor
      :over_limit(block) => :over_limit(@id_of(block))
      :no_room => :no_room
      :label_too_long => :label_too_long
      :other_heap => panic("every handle here is from this heap")
    }
  }

  :done
}

// The distance between each live block and the next, which is negative if they overlap.
fn Pair.spaces(self, left_out: Int? = none) -> List<Int> {
  var spaces = List<Int>(), end = 0
  for id in @model.branch(model.root).sorted_by(id => offset_of(@blocks[id])) {
    if id == left_out { continue }
    spaces.push(offset_of(@blocks[id]) - end)
    end = offset_of(@blocks[id]) + @model.nodes[id].own()
  }

  spaces + [region_of(@heap).size - end]
}

fn Pair.allocate(edit self, parent: Int, bytes: [u8], label: Str) {
  has_room = @spaces().any(space => space >= 48 + bytes.size + label.size)
  owner = @blocks[parent]
  var made = List<Block>()
  outcome = @outcome_of((edit heap) => {
    block = heap.allocate(owner, bytes.size, label)
    expect heap.bytes(block).all(byte => byte == 0)
    heap.bytes(block).copy_from(bytes)
    made.push(block)
  })

  expect outcome == @model.allocate(parent, bytes, label, has_room)
  @blocks.append(made)
}

// Resizes a block, checks its bytes, and then replaces them with `bytes`.
fn Pair.resize(edit self, id: Int, bytes: [u8]) {
  (given, node) = (@blocks[id], copy @model.nodes[id])
  has_room = @spaces(left_out: id).any(space => space >= 48 + bytes.size + node.label.size)
  var returned = given
  outcome = @outcome_of((edit heap) => { returned = heap.resize(given, bytes.size) })
  expect outcome == @model.resize(id, bytes.size, has_room)
  if outcome != :done { return }

  @keep_handle(id, returned, node.own())
  expect @heap.bytes(returned) == @model.nodes[id].bytes
  @heap.bytes(returned).copy_from(bytes)
  @model.nodes[id].bytes = bytes
}

fn Pair.rename(edit self, id: Int, label: Str) {
  (given, node) = (@blocks[id], copy @model.nodes[id])
  has_room = @spaces(left_out: id).any(space => space >= 48 + node.bytes.size + label.size)
  var returned = given
  outcome = @outcome_of((edit heap) => { returned = heap.rename(given, label) })
  expect outcome == @model.rename(id, label, has_room)
  @keep_handle(id, returned, node.own())
}

// A handle may only be replaced if its block has grown.
fn Pair.keep_handle(edit self, id: Int, returned: Block, own_before: Int) {
  if returned == @blocks[id] { return }
  expect @model.nodes[id].own() > own_before
  @replaced.push(@blocks[id])
  @blocks[id] = returned
}

fn Pair.set_limit(edit self, id: Int, limit: Size?) {
  block = @blocks[id]
  outcome = @outcome_of((edit heap) => heap.set_limit(block, limit))
  expect outcome == @model.set_limit(id, limit)
}

fn Pair.transfer(edit self, id: Int, parent: Int) {
  (block, receiver) = (@blocks[id], @blocks[parent])
  outcome = @outcome_of((edit heap) => heap.transfer(block, receiver))
  expect outcome == @model.transfer(id, parent)
}

// All that a view shows.
data Snapshot {
  block: Block,
  parent: Block?,
  label: Text,
  bytes: List<u8>,
  own: Int,
  total: Int,
  limit: Int?,
}

fn snapshot_of(view: View) -> Snapshot {
  Snapshot {
    block: view.block(),
    parent: view.parent(),
    label: view.label(),
    bytes: view.bytes(),
    own: view.own(),
    total: view.total(),
    limit: view.limit(),
  }
}

// What a view of the block should show while the heap agrees with `state`.
fn Pair.snapshot_in(self, state: Model, id: Int) -> Snapshot {
  node = state.nodes[id]
  Snapshot {
    block: @blocks[id],
    parent: node.parent.map(parent => @blocks[parent]),
    label: node.label,
    bytes: node.bytes,
    own: node.own(),
    total: state.total(id),
    limit: node.limit,
  }
}

fn Pair.free(edit self, id: Int) {
  (block, before) = (@blocks[id], copy @model)
  var reports = List<Snapshot>(), freed = List<Int>()
  outcome = @outcome_of((edit heap) => heap.free(block, gone => reports.push(snapshot_of(gone))))
  expect outcome == @model.free(id, edit freed)
  expect reports == freed.map(gone => @snapshot_in(before, gone))
}

fn Pair.free_children(edit self, id: Int) {
  (block, before) = (@blocks[id], copy @model)
  var reports = List<Snapshot>(), freed = List<Int>()
  outcome = @outcome_of((edit heap) => {
    heap.free_children(block, gone => reports.push(snapshot_of(gone)))
  })

  expect outcome == @model.free_children(id, edit freed)
  expect reports == freed.map(gone => @snapshot_in(before, gone))
}

// Picks a live block, or now and then any block that there has been.
fn Pair.pick(self, edit rng: random.Rng) -> Int {
  live = @model.branch(model.root)
  if rng.chance(0.05) { rng.below(@blocks.size) } else { live[rng.below(live.size)] }
}

// Each call is drawn in proportion to its weight.
table Call      | weight: Int {
  free          | 2
  free_children | 1
  set_limit     | 3
  transfer      | 10
  resize        | 8
  rename        | 8
  allocate      | 16
}

const weighted_calls: List<Call> = Call.all.flat_map(call => List.filled(call.weight, call))

fn Pair.take_random_step(edit self, edit rng: random.Rng) {
  id = @pick(edit rng)
  match weighted_calls[rng.below(weighted_calls.size)] {
    :free => @free(id)
    :free_children => @free_children(id)
    :set_limit => @set_limit(id, @draw_limit(id, edit rng))
    :transfer => @transfer(id, @pick(edit rng))
    :resize => {
      size = @draw_new_size(id, edit rng)
      @resize(id, rng.bytes(size))
    }
    :rename => @rename(id, @draw_new_label(id, edit rng))
    :allocate => {
      size = rng.below(if rng.chance(0.8) { 6 } else { 1500 })
      label = "x".repeat(rng.below(20))
      @allocate(id, rng.bytes(size), label)
    }
  }
}

// Totals go in steps of 16, so a limit is put on a step or just beside one.
fn Pair.draw_limit(self, id: Int, edit rng: random.Rng) -> Size? {
  slack = 16 * (rng.below(12) - 1) + rng.below(3) - 1
  if rng.chance(0.4) { none } else { Size.of(@model.total(id) + slack) }
}

// A size that nearly fills a stretch is the one whose room could be misjudged.
fn Pair.draw_new_size(self, id: Int, edit rng: random.Rng) -> Size {
  node = @model.nodes[id]
  spaces = @spaces(left_out: id)
  size = match rng.below(4) {
    0 => rng.below(1500)
    1 => min(spaces[rng.below(spaces.size)], 2048) - 48 - node.label.size + rng.below(3) - 1
    2 => node.bytes.size + rng.below(65) - 32
    else => rng.below(6)
  }

  max(size, 0)
}

fn Pair.draw_new_label(self, id: Int, edit rng: random.Rng) -> Text {
  node = @model.nodes[id]
  size = match rng.below(4) {
    0 => rng.below(256)
    1 => 254 + rng.below(4)
    2 => node.own() - 48 - node.bytes.size + rng.below(2)  // Its padding is full, or overflows.
    else => rng.below(20)
  }

  rng.bytes(size).map(byte => "{byte % 10}").join("")
}

fn Pair.expect_walk(self, top: Int) {
  var visited = List<(Block, Int)>()
  @heap.walk(@blocks[top], (view, depth) => visited.push((view.block(), depth)))
  expect visited
    == @model.branch(top).map(id => (@blocks[id], @model.depth(id) - @model.depth(top)))
}

fn Pair.expect_agreement(self) {
  for id, node in @model.nodes {
    expect @heap.has(@blocks[id]) == node.is_live
    if node.is_live {
      expect snapshot_of(@heap.view(@blocks[id])) == @snapshot_in(@model, id)
    }
  }

  expect not @replaced.any(block => @heap.has(block))
  @expect_walk(model.root)

  spaces = @spaces()
  expect spaces.all(space => space >= 0) and spaces.sum() == @heap.free_bytes()
}

fn Pair.gap_count(self) -> Int { @spaces().count(space => space > 0) }

// Checks the spec's rules on the heap alone, in case the model shares a mistake with it.
fn expect_rules(heap: OwnedHeap, blocks: [Block]) {
  expect heap.view(heap.root).total() + heap.free_bytes() == region_of(heap).size

  live = blocks.filter(block => heap.has(block))
  var held = Map<Block, Int>()
  for block in live {
    var holder: Block? = block, steps = 0
    while holder is some(ancestor) {
      expect steps < live.size  // Only a cycle could make the line this long.
      held.get_or_insert(ancestor, 0) += heap.view(block).own()
      holder = heap.view(ancestor).parent()
      steps += 1
    }
  }

  for block, bytes in held {
    expect heap.view(block).total() == bytes
    if heap.view(block).limit() is some(limit) { expect bytes <= limit }
  }
}

test "in any heap, allocating a block and shrinking it adds no gap" (seed: u32) {
  var pair = Pair.new(16_384, 0), rng = random.new(seed)
  for _ in 0..40 {
    for _ in 0..5 { pair.take_random_step(edit rng) }

    (id, gap_count, size) = (pair.blocks.size, pair.gap_count(), rng.below(1500))
    pair.allocate(model.root, rng.bytes(size), "a label that may be cut short")
    if pair.blocks.size == id { continue }
    pair.resize(id, rng.bytes(rng.below(size + 1)))
    if rng.chance(0.5) { pair.rename(id, "") }
    expect pair.gap_count() <= gap_count
  }
}

test "any calls keep the rules, and agree with a plain model" (
  seed: u32,
  is_tight: Bool,
  id: HeapId,
) {
  capacity = if is_tight { 2048 } else { 16_384 }
  var pair = Pair.new(capacity, id), rng = random.new(seed)
  for _ in 0..228 {
    pair.take_random_step(edit rng)
    expect_rules(pair.heap, pair.blocks)
    pair.expect_agreement()
    live = pair.model.branch(model.root)
    pair.expect_walk(live[rng.below(live.size)])
  }

  // All the space comes back, in one piece.
  pair.heap.free_children(pair.heap.root, _ => {})
  pair.heap.set_limit(pair.heap.root, none)
  _ = pair.heap.allocate(pair.heap.root, capacity - min_capacity - 48)
}
