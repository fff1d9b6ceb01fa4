// A slow and plain version of the spec, which shares no code with the heap. A block is its position
// in a list, and totals are added up whenever they're asked for. A change is made on a copy, which
// is kept if no limit is broken.

pub const root = 0

pub data Node {
  parent: Int?,
  bytes: List<u8> = [],
  label: Text,
  limit: Int? = none,
  children: List<Int> = [],
  is_live: Bool = true,
}

pub data Model { nodes: List<Node> = [Node { parent: none, label: "root" }] }

pub type Outcome =
  | done
  | freed
  | is_root
  | own_ancestor
  | over_limit(Int)
  | no_room
  | label_too_long

pub fn Node.own(self) -> Int { (48 + @bytes.size + @label.size).round_up(16) }

pub fn Model.total(self, id: Int) -> Int {
  @nodes[id].own() + @nodes[id].children.sum(child => @total(child))
}

pub fn Model.depth(self, id: Int) -> Int {
  if @nodes[id].parent is some(parent) { @depth(parent) + 1 } else { 0 }
}

// Lists a branch with parents first. The reverse is the order in which it's freed.
pub fn Model.branch(self, id: Int) -> List<Int> {
  var ids: List<Int> = [id]
  for child in @nodes[id].children { ids.append(@branch(child)) }
  ids
}

pub fn Model.allocate(edit self, parent: Int, bytes: [u8], label: Str, has_room: Bool) -> Outcome {
  if not @nodes[parent].is_live { return :freed }

  var next = copy self
  next.nodes[parent].children.push(@nodes.size)
  next.nodes.push(Node { parent, bytes, label })
  if next.broken_limit(parent) is some(id) { return :over_limit(id) }
  if not has_room { return :no_room }
  self = next
  :done
}

pub fn Model.resize(edit self, id: Int, size: Size, has_room: Bool) -> Outcome {
  if not @nodes[id].is_live { return :freed }
  if id == root { return :is_root }

  var next = copy self
  next.nodes[id].bytes.truncate(size)
  next.nodes[id].bytes.grow_to(size, 0)
  if next.broken_limit(id) is some(full) { return :over_limit(full) }
  if not has_room { return :no_room }
  self = next
  :done
}

pub fn Model.rename(edit self, id: Int, label: Str, has_room: Bool) -> Outcome {
  if not @nodes[id].is_live { return :freed }
  if id == root { return :is_root }
  if label.size > 255 { return :label_too_long }

  var next = copy self
  next.nodes[id].label = label
  if next.broken_limit(id) is some(full) { return :over_limit(full) }
  if not has_room { return :no_room }
  self = next
  :done
}

pub fn Model.transfer(edit self, id: Int, parent: Int) -> Outcome {
  if not @nodes[id].is_live or not @nodes[parent].is_live { return :freed }
  if @branch(id).has(parent) { return :own_ancestor }

  var next = copy self
  next.disown(id)
  next.nodes[parent].children.push(id)
  next.nodes[id].parent = parent
  if next.broken_limit(parent) is some(full) { return :over_limit(full) }
  self = next
  :done
}

pub fn Model.set_limit(edit self, id: Int, limit: Int?) -> Outcome {
  if not @nodes[id].is_live { return :freed }
  if limit is some(bytes) and bytes < @total(id) { return :over_limit(id) }
  @nodes[id].limit = limit
  :done
}

pub fn Model.free(edit self, id: Int, edit reports: List<Int>) -> Outcome {
  if not @nodes[id].is_live { return :freed }
  if id == root { return :is_root }

  for gone in reverse @branch(id) {
    reports.push(gone)
    @nodes[gone].is_live = false
  }

  @disown(id)
  :done
}

pub fn Model.free_children(edit self, id: Int, edit reports: List<Int>) -> Outcome {
  if not @nodes[id].is_live { return :freed }
  for child in @nodes[id].children.reversed() { _ = @free(child, edit reports) }
  :done
}

fn Model.disown(edit self, id: Int) {
  for edit node in @nodes { node.children.retain(child => child != id) }
}

fn Model.broken_limit(self, id: Int) -> Int? {
  if @nodes[id].limit is some(limit) and @total(id) > limit { return id }
  @broken_limit(try @nodes[id].parent)
}
