#!/bin/sh
# Gives the printed flags to a real rustc, since the proofs only have a model of how it compares
# paths, and stop before the flags are quoted.
set -eu
. "$(dirname "$0")/helpers.sh"

skip_without rustc

top=$(pwd -P)
mkdir app out

# Builds a program that prints the paths of its sources, with flags that a shell reads.
build() {
  eval "rustc -g $1 \"\$top/app/main.rs\" -o out/app"
}

echo 'fn main() {' > app/main.rs
for folder in app apple 'my $sdk' sysroot/usr again; do
  mkdir -p "$folder"
  echo 'file!()' > "$folder/name.rs"
  echo "println!(\"{}\", include!(\"$top/$folder/name.rs\"));" >> app/main.rs
done
echo '}' >> app/main.rs

flags_for() {
  printf "map '$top%s' '%s'\n" "$@" | "$PROGRAM" --rustc --known "$top" out
}

# A lookalike needs no flag, and a mapping isn't applied to its own result.
build ''
flags=$(flags_for /app . '/my $sdk' 'the $sdk' /again "$top/again/pkg")
build "$flags"
out/app > mapped
diff - mapped <<END
./name.rs
$top/apple/name.rs
the \$sdk/name.rs
$top/sysroot/usr/name.rs
$top/again/pkg/name.rs
END

# An empty replacement keeps the slash that follows the prefix.
flags=$(flags_for /sysroot '')
build "$flags"
out/app | grep -qx /usr/name.rs

# Two prefixes are rejected together exactly when rustc takes them for one folder.
for spelling in //app /./app /app/. /apple/../app /app. /ap; do
  flags=$(flags_for $spelling new)
  build "$flags"
  if out/app | grep -qx new/name.rs; then expected=1; else expected=0; fi
  expect_exit $expected flags_for $spelling new /app other > /dev/null
done

# A check finds the build folder until it's mapped. Rust's own library leaks other paths.
leaks_top() {
  catch_exit "$PROGRAM" --check --known "$top" out > left
  [ $status -le 1 ] || { echo "--check exited with $status"; exit 1; }
  grep -qF "$top" left
}

build ''
leaks_top
flags=$(flags_for '' .)
build "$flags"
if leaks_top; then echo "the build folder still leaks"; cat left; exit 1; fi
