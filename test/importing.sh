#!/bin/sh
# Runs README.md's examples in a program of their own, and checks that proving that program doesn't
# mean proving the package again, which takes minutes.
set -eu
package=$PWD
folder=$(mktemp -d)
trap 'rm -rf "$folder"' EXIT

stet new "$folder/user" tool empty > /dev/null
cd "$folder/user"
stet add "$package" gc/rootmaps > /dev/null
rm -f src/main.tests

# Prints the example that's under a heading.
example() {
  awk -v wanted="## $1" '
    /^## / { heading = $0 }
    /^```/ { inside = /stet/ && heading == wanted; next }
    inside' "$package/README.md"
}

example "From compiler to runtime" > src/main.stet
printed=$(stet run src/main.stet)
test "$printed" = "42
false"

# A runtime that copies that example mustn't build for each load or unload, nor for a collection
# when nothing has changed. Any of those would take minutes here.
example "From compiler to runtime" | sed '/^fn main/,$d' > src/main.stet
cat >> src/main.stet <<'END'
fn main() {
  var runtime = Runtime {}
  saved = compile_plugin()
  for module in u64(0)..100_000 { runtime.load(saved, module << 16) }
  for _ in 0..100_000 { runtime.collect() }
  for module in u64(1)..100_000 { runtime.unload(module << 16, 0x1000) }
  runtime.collect()
  Console.print("{runtime.table.call_count()}")
}
END

stet build src/main.stet -o "$folder/jit"
printed=$(timeout 30 "$folder/jit")
test "$printed" = "2"

example "Small integers" > src/main.stet
printed=$(stet run src/main.stet)
test "$printed" = "7 42 2"

example "A first collection" | sed '$d' > src/main.stet
cat >> src/main.stet <<'END'
  builder.load(table.save(), 0x1000)
  _ = builder.remove(0, 1)
  rootmaps.update_roots(table, edit threads, _ => 64)
  Console.print("{rootmaps.find_roots(table, threads).map(root => root.base)}")
}
END

printed=$(stet run src/main.stet)
test "$printed" = "true 42
800 true
[64, 64]"

stet prove > proved.txt 2>&1 || { cat proved.txt; exit 1; }
if grep '^Proved' proved.txt; then
  echo "a function that has a proved require should be internal, and not pub"
  exit 1
fi
