#!/bin/sh
# Runs README.md's examples in a program of their own, and checks that proving that program doesn't
# mean proving the package again, which takes minutes.
set -eu
package=$PWD
folder=$(mktemp -d)
trap 'rm -rf "$folder"' EXIT

stet new "$folder/user" tool empty > /dev/null
cd "$folder/user"
stet add "$package" gc/rootmaps > /dev/null
rm -f src/main.tests

example() {
  awk -v wanted="$1" '/^```/ { inside = /stet/ && ++count == wanted; next } inside' "$package/README.md"
}

example 2 > src/main.stet
printed=$(stet run src/main.stet)
test "$printed" = "42
2 false"

example 3 > src/main.stet
printed=$(stet run src/main.stet)
test "$printed" = "7 42 2"

example 1 | sed '$d' > src/main.stet
cat >> src/main.stet <<'END'
  builder.load(table.save(), 0x1000)
  _ = builder.remove(0, 1)
  rootmaps.update_roots(table, edit threads, _ => 64)
  Console.print("{rootmaps.find_roots(table, threads).map(root => root.base)}")
}
END

printed=$(stet run src/main.stet)
test "$printed" = "true 42
800 true
[64, 64]"

stet prove > proved.txt
if grep '^Proved' proved.txt; then
  echo "a function that has a proved require should be internal, and not pub"
  exit 1
fi
