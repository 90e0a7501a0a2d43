#!/bin/sh
# Builds with GCC, maps what leaked, and builds again with the flags that were printed.
set -eu
. "$(dirname "$0")/helpers.sh"

skip_without gcc

top=$(pwd -P)
mkdir app apple out
echo 'const char *header = __FILE__;' > apple/name.h
printf '#include "name.h"\nconst char *source = __FILE__;\n' > app/main.c

# Prints the paths below this folder that leaked into the object, with the folder left out.
leaks() {
  printf 'show 1\nquit\n' | "$PROGRAM" --known "$top" --depth 1 out/main.o 2>&1 |
    sed -n "/Paths:/,\$s|^ *[0-9]*  $top||p" | tr '\n' ' '
}

build() {
  (cd app && gcc -g "$@" -I"$top/apple" -c "$top/app/main.c" -o ../out/main.o)
}

expect_leaks() {
  [ "$(leaks)" = "$1" ] || { echo "expected the leaks '$1', but got '$(leaks)'"; exit 1; }
}

build
expect_leaks '/app /app/main.c /apple /apple/name.h '

# Compressing the debug information hides nothing, and changes no count.
"$PROGRAM" --list out > plain
for form in zlib zlib-gnu; do
  build -gz=$form
  "$PROGRAM" --list out | diff plain -
done

# The mapping for app mustn't reach apple, though GCC itself ignores folder boundaries.
flags=$(echo "map '$top/app' ." | "$PROGRAM" --known "$top" out)
eval "build $flags"
expect_leaks '/apple /apple/name.h '
grep -qF ./main.c out/main.o

# A check fails until the build is clean, even if a folder above the build's is ignored.
expect_check() {
  expect_exit "$1" "$PROGRAM" --check --known "$top/app" --ignore-from allowed out > left ||
    { cat left; exit 1; }
}

printf '# Harmless\n%s\n/usr\n' "$top" > allowed

# A lookalike of the build folder has to be ignored by its own name.
expect_check 1
grep -qF "  1. $top/apple  (" left
echo "$top/apple" >> allowed
expect_check 0
build
expect_check 1
grep -qF "  1. $top/app  (" left

# A build in a lone folder leaks just that folder, which can come first in its section.
for n in $(seq 60); do
  echo "int f$n(void) { return $n; }" > header_$n.h
  echo "#include \"header_$n.h\""
done > a.c
gcc -g -gz -shared -fdebug-prefix-map="$(pwd)=/workspace" a.c -o a.so
"$PROGRAM" --list a.so | grep -qF '. /workspace  (' || { echo "/workspace was missed"; exit 1; }
