#!/bin/sh
# Builds a source that holds its own path, with and without link-time optimization. What's linked
# from each object shows the leak, so the object itself must never be called clean.
set -eu
. "$(dirname "$0")/helpers.sh"

skip_without gcc

top=$(pwd -P)
echo 'const char *name(void) { return __FILE__; }' > a.c

# expect_search OUTPUT EXIT_CODE [FILE]: FILE alone is reported, and just once.
expect_search() {
  expect_exit "$2" "$PROGRAM" --list --known "$top" "$1" > listed 2> reported ||
    { echo "$1 was built with $options"; exit 1; }
  [ "$(sed "s/^pathtriage: \(.*\) wasn't fully searched: .*-flto$/\1/" reported)" = "${3-}" ]
}

expect_listed() {
  grep -qF "$top" listed || { echo "no leak was listed with $options"; exit 1; }
}

for options in -O2 -flto '-flto -g' '-flto -ffat-lto-objects' '-flto -ffat-lto-objects -g -gz'; do
  gcc $options -fPIC -c "$top/a.c"
  gcc $options -shared a.o -o liba.so
  expect_search liba.so 0
  expect_listed

  ar rc liba.a a.o
  tar -czf sdk.tgz liba.a
  case $options in
    -flto*)
      expect_search sdk.tgz 3 '"sdk.tgz(liba.a)(a.o)"'
      expect_search a.o 3 a.o
      ;;
    *) expect_search a.o 0 ;;
  esac

  case $options in -O2 | *fat*) expect_listed ;; esac
done
