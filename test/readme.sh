#!/bin/sh
# Runs README.md's first example, and expects the output that's shown below it.
set -eu

first_block() {
  awk -v fence="\`\`\`$1" 'inside && /^```/ { exit } inside; $0 == fence { inside = 1 }' README.md
}

# Inside this project, the package is imported without the scope that `stet add` gives it.
mkdir -p tmp
first_block stet | sed 's|local/queryshape|queryshape|' > tmp/readme.stet
stet run tmp/readme.stet > tmp/readme.out
first_block text | diff - tmp/readme.out
