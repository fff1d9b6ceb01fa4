// The text of a tree: examples first, and then generated labels that are read back from it.
import ownedheap { Block, OwnedHeap, max_label_size }
import printf
import unicode

test "a tree shows who holds what, in the order that they joined" {
  var heap = OwnedHeap.new(1024)
  buffer = heap.allocate(heap.root, 64, "buffer")
  connection = heap.allocate(heap.root, 8, "connection")
  session = heap.allocate(connection, 16, "session")
  _ = heap.allocate(session, 3)
  _ = heap.allocate(heap.root, 0, "cache")
  heap.transfer(buffer, connection)
  heap.set_limit(connection, 400)

  expect heap.tree(heap.root) == """
    root: 64 own, 480 total
      connection: 80 own, 352 total, limit 400
        session: 80 own, 144 total
          (block): 64 own, 64 total
        buffer: 128 own, 128 total
      cache: 64 own, 64 total
    """
  expect heap.tree(session) == "session: 80 own, 144 total\n  (block): 64 own, 64 total"
}

test "a label can't add a line to a tree, or control the terminal" {
  var heap = OwnedHeap.new(1024)
  block = heap.allocate(heap.root, 0, "é\nroot\u{1b}[2J\u{2028}\u{202e}")
  expect heap.tree(block) == "\"é\u{fffd}root\u{fffd}[2J\u{fffd}\u{fffd}\": 80 own, 80 total"
}

test "a label that starts with spaces doesn't pass its block off as a sibling's child" {
  var honest = OwnedHeap.new(1024), forged = OwnedHeap.new(1024)
  _ = honest.allocate(honest.allocate(honest.root, 0, "admin"), 0, "upload")
  _ = forged.allocate(forged.root, 0, "admin")
  _ = forged.allocate(forged.root, 0, "  upload")
  expect forged.tree(forged.root) != honest.tree(honest.root)
}

test "a label is only bare if it's plain ASCII, starts with a letter or digit, and has no colon" {
  // Each label comes with how it's printed, and its block's own bytes.
  cases = [
    ("peer ada@example.org", "peer ada@example.org", 80),
    ("10.0.0.7", "10.0.0.7", 64),
    (`a"b`, `a"b`, 64),
    (`a\ ~`, `a\ ~`, 64),
    ("a ", "a ", 64),
    ("", "(block)", 48),

    // These don't start with a letter or digit.
    (" padded", `" padded"`, 64),
    ("(block)", `"(block)"`, 64),
    ("~a", `"~a"`, 64),

    // These have a colon, or aren't ASCII. The last two have a wide colon and Hebrew letters.
    ("peer 10.0.0.1:80", `"peer 10.0.0.1:80"`, 64),
    ("séance", `"séance"`, 64),
    ("José", `"José"`, 64),
    ("a\u{ff1a}b", "\"a\u{ff1a}b\"", 64),
    ("\u{5e9}\u{5dc}\u{5d5}\u{5dd}", "\"\u{5e9}\u{5dc}\u{5d5}\u{5dd}\"", 64),

    // Inside quotes, a quote or a backslash is escaped, and a control character is replaced.
    (`a": 1 own`, `"a\": 1 own"`, 64),
    (`/a\`, `"/a\\"`, 64),
    ("a\nb", "\"a\u{fffd}b\"", 64),
    ("a\u{7f}", "\"a\u{fffd}\"", 64),
  ]

  var heap = OwnedHeap.new(1 << 20), indented = ""
  for (label, printed, own) in cases {
    block = heap.allocate(heap.root, 0, label)
    line = "{printed}: {own} own, {own} total"
    expect heap.tree(block) == line and heap.view(block).label() == label
    indented.add("\n  {line}")
  }

  expect heap.tree(heap.root) == "root: 64 own, 1216 total{indented}"
}

test "a label can't pass for its block's numbers" {
  var heap = OwnedHeap.new(1 << 20)
  label = "eve: 64 own, 64 total" + " ".repeat(200) + "ada"
  block = heap.allocate(heap.root, 900_000, label)
  expect heap.tree(block) == "\"{label}\": 900272 own, 900272 total"
  expect heap.view(block).label() == label
}

test "a tree prints a new label as it would an allocated one" {
  var heap = OwnedHeap.new(1 << 20)
  var buffer = heap.allocate(heap.root, 3, "buffer")
  heap.bytes(buffer).copy_from("abc")
  for (label, printed) in [("", "(block)"), ("/index", "\"/index\""), ("a\nb", "\"a\u{fffd}b\"")] {
    buffer = heap.rename(buffer, label)
    expect heap.view(buffer).label() == label and heap.bytes(buffer) == "abc".bytes
    expect heap.tree(buffer) == "{printed}: 64 own, 64 total"
  }
}

test "a very deep tree numbers its levels" {
  var heap = OwnedHeap.new(4096)
  var block = heap.root
  for _ in 0..33 { block = heap.allocate(block, 0, "link") }

  tree = heap.tree(heap.root)
  expect tree.lines()[32] == " ".repeat(64) + "link: 64 own, 128 total"
  expect tree.lines()[33] == " ".repeat(64) + "[depth 33] link: 64 own, 64 total"
}

test "a tree's depths count from the block that's asked for" {
  var heap = OwnedHeap.new(1 << 20)
  var chain: List<Block> = [heap.root]
  for depth in 0..40 { chain.push(heap.allocate(chain[depth], 0, "a:b")) }
  heap.set_limit(chain[40], 100)
  (indent, last) = (" ".repeat(64), `"a:b": 64 own, 64 total, limit 100`)

  seventh = heap.tree(chain[7])
  expect seventh.lines().size == 34 and seventh.lines()[0] == `"a:b": 64 own, 2176 total`
  expect seventh.lines()[33] == "{indent}[depth 33] {last}"

  eighth = heap.tree(chain[8])
  expect eighth.lines().size == 33 and eighth.lines()[32] == "{indent}{last}"
}

// Braille and hieroglyphs have blanks that Unicode counts as a symbol and as letters.
fn looks_blank(c: Char) -> Bool {
  c.is_space()
    or unicode.is_default_ignorable(c)
    or unicode.char_width(c) == 0
    or c is '\u{2800}' | '\u{13441}' | '\u{13442}'
}

// The depth that a person would read from a line of a tree.
fn apparent_depth(line: Str) -> Int? {
  (margin, rest) = unicode.split_prefix_where(line, looks_blank)
  if rest.strip_prefix("[depth ") is some(number) { return number.cut(']').0.to_int() }
  columns = unicode.display_width(margin)
  if columns % 2 == 0 { columns / 2 } else { none }
}

type LabelPart = indent | blank(u32) | depth(u8) | numbers | quote | backslash | word | text(Text)

const blanks: List<Char> = all_blanks()

fn all_blanks() -> List<Char> {
  var found = List<Char>()
  for code in 0..0x14000 {
    if Char.of(u32(code)) is some(c) and looks_blank(c) { found.push(c) }
  }

  found
}

fn label_from(parts: [LabelPart]) -> Text {
  texts = parts.map(part => match part {
    :indent => "  "
    :blank(choice) => "{blanks[choice % blanks.size]}"
    :depth(depth) => "[depth {depth}] "
    :numbers => ": 64 own, 64 total"
    :quote => `"`
    :backslash => `\`
    :word => "eve"
    :text(text) => text
  })

  copy texts.join("").first_bytes(max_label_size)
}

fn readable(label: Str) -> Text {
  if label.is_empty() { "(block)" } else { printf.replace_control_chars(label) }
}

// Splits a line with no indent as a person would. The label ends at its closing quote, or if it has
// none, at the first colon.
fn apparent_label_and_rest(line: Str) -> (Text, Text) {
  var label = "", rest = "", is_escaped = false
  is_quoted = line.starts_with(`"`)
  for c in line.trim_prefix(`"`).chars {
    if not rest.is_empty() or (not is_escaped and c == if is_quoted { '"' } else { ':' }) {
      rest.push_char(c)
    } else if is_quoted and not is_escaped and c == '\\' {
      is_escaped = true
    } else {
      label.push_char(c)
      is_escaped = false
    }
  }

  (label, rest.trim_prefix(`"`))
}

test "whatever its label, a line shows where that ends and its real numbers begin" (
  parts: List<LabelPart>,
  size: u16,
) {
  label = label_from(parts)
  var heap = OwnedHeap.new(1 << 17)
  block = heap.allocate(heap.root, size, label)
  own = heap.view(block).own()

  (shown, rest) = apparent_label_and_rest(heap.tree(block))
  expect rest == ": {own} own, {own} total"
  expect shown == readable(label)
}

test "whatever its label, a block is shown at its depth" (parts: List<LabelPart>) {
  label = label_from(parts)
  var heap = OwnedHeap.new(1 << 14)
  var block = heap.root
  for _ in 0..40 { block = heap.allocate(block, 0, label) }

  tree = heap.tree(heap.root)
  expect tree.lines().size == 41
  for depth, line in tree.lines() {
    expect apparent_depth(line) == depth
    (shown, _) = apparent_label_and_rest(line.trim_start().trim_prefix("[depth {depth}] "))
    expect depth == 0 or shown == readable(label)
  }
}
