# Notes

## Open questions
- **Does "one prefix can't contain another" include the middle of a path?** Here a prefix matches
  only at a path's start, as it does in a compiler. So `/home/ann` conflicts with `/home/ann/build`,
  but `/build` doesn't.
- **Which compiler are the flags for?** They are `-ffile-prefix-map`, which GCC and Clang take.

## Rules that must always hold
1. I'm never given flags in which one rewrite changes whether or how another matches, on any path.
2. My set is rejected only for a real conflict, and I'm told each pair of prefixes involved.
3. A prefix matches only up to a folder boundary, so mapping `/home/ann` leaves `/home/anna` alone.
4. Each leaked path is in exactly one group, and that group's prefix matches it.
5. If some of my outputs couldn't be searched, I'm told which, and the run doesn't end as a success.
6. My outputs are only read, and nothing in them can act on my terminal or my shell.
