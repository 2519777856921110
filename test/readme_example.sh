#!/bin/sh
# Exits with 1 unless README.md's first example prints what the page says that it does.

mkdir -p tmp
program=tmp/readme_example.stet
trap 'rm -f $program' EXIT

first_block() {
  awk -v fence='```'"$1" 'inside && /^```/ { exit } inside; $0 == fence { inside = 1 }' README.md
}

# In its own project, the package is imported without a scope.
first_block stet | sed 's|^import local/|import |' > $program
printed=$(stet run $program) || exit 1
if [ "$printed" != "$(first_block text)" ]; then
  echo "the example printed: $printed"
  exit 1
fi
