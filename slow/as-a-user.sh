#!/bin/sh
# Adds the package to an empty project, and proves and runs README's first example there. A user's proof
# searches afresh, without proofs/found/, so a proof that only just passes here can fail for them.
set -e
package=$(cd "$(dirname "$0")/.." && pwd)
project=$(mktemp -d)
trap 'rm -rf "$project"' EXIT
cd "$project"
stet new . tool empty
stet add "$package" local/runahead
sed -n '/^```stet$/,/^```$/{p;/^```$/q;}' "$package/README.md" | sed '1d;$d' > src/main.stet
stet prove
stet run > printed
grep -x '60 frames cost 122' printed
sed -n '/^```text$/,/^```$/{p;/^```$/q;}' "$package/README.md" | sed '1d;$d' | diff - printed
