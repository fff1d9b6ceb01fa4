#!/bin/sh
# Adds the package to a new program, and releases that. An importer checks generic and inline code
# again for its own closures and failures, so a guard that's proved here can still stop its release.
# README.md's examples are run there too, just as they're shown.
set -eu

package=$(pwd)
folder=$(mktemp -d)
trap 'rm -rf "$folder"' EXIT
cd "$folder"
stet new app tool empty > /dev/null
cd app

stet add "$package" local/ownedheap > added.txt 2>&1
cat added.txt
if grep -q 'unproved guard' added.txt; then
  echo "expected that adding the package reports no unproved guard"
  exit 1
fi

rm -f src/main.tests

# Each of README.md's examples has to print the text that follows it.
awk -v folder="$folder" '
  /^```stet$/ { file = folder "/example" ++count ".stet"; next }
  /^```text$/ { file = folder "/example" count ".txt"; next }
  /^```$/ { file = "" }
  file { print > file }
' "$package/README.md"
for example in "$folder"/example*.stet; do
  cp "$example" src/main.stet
  stet build --dev src/main.stet -o tmp/example
  tmp/example | diff "${example%.stet}.txt" -
done

cat > src/main.stet <<'END'
import local/ownedheap { OwnedHeap }

data TooDeep {}

fn labels_seen() -> List<Text> {
  claim terminates

  var heap = OwnedHeap.new(4096), labels = List<Text>()
  connection = heap.rename(heap.allocate(heap.root, 8), "connection")
  name = heap.resize(heap.allocate(heap.root, 0, "name"), 3)
  heap.bytes(name).copy_from("ada")
  heap.set_limit(connection, 144)
  heap.transfer(name, connection)
  heap.walk(heap.root, (view, depth) => {
    if depth > 2 { fail TooDeep {} }
    labels.push(view.label())
  })

  // What's claimed of one freeing mustn't rule out another, of a second heap, inside its `report`.
  var other = OwnedHeap.new(4096, id: 1)
  heap.free_children(connection, gone => {
    labels.push(gone.label())
    other.free_children(other.root, _ => {}) catch _ {}
  })

  heap.free(connection, gone => labels.push(gone.label()))
  labels
}

fn main() { Console.print(labels_seen().join(" ")) }
END

stet release
test "$(out/main)" = "root connection name name connection"
