#!/bin/sh
# Runs README.md's example in a program of its own, and checks that proving that program doesn't
# mean proving the package again, which takes minutes.
set -eu
package=$PWD
folder=$(mktemp -d)
trap 'rm -rf "$folder"' EXIT

stet new "$folder/user" tool empty > /dev/null
cd "$folder/user"
stet add "$package" gc/rootmaps > /dev/null
rm -f src/main.tests
sed -n '/^```stet/,/^```$/p' "$package/README.md" | grep -v '^```' | sed '$d' > src/main.stet
cat >> src/main.stet <<'END'
  rootmaps.update_roots(table, edit threads, _ => 64)
  Console.print("{rootmaps.find_roots(table, threads).map(root => root.base)}")
}
END

printed=$(stet run src/main.stet)
test "$printed" = "true 42
800 true
[64, 64]"

stet prove > proved.txt
if grep '^Proved' proved.txt; then
  echo "a function that has a proved require should be internal, and not pub"
  exit 1
fi
