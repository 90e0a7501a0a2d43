# pathtriage

A build isn't reproducible if its outputs record the folder that it ran in. pathtriage finds the
absolute paths that leaked into a build's outputs, and groups them by their leading folders. It
turns the prefixes that you pick into `-ffile-prefix-map` flags for GCC and Clang, or
`--remap-path-prefix` flags for rustc. It rejects a set of mappings in which one rewrite would
change whether or how another matches. A script can then check that a rebuild leaks nothing but the
paths that you ignore. The program only reads your outputs, and never changes them.

## Triage, map, rebuild and check
This example needs Stet and GCC. At the top of the checkout, build the program and put it on your
path. Then compile a small file that leaks its build folder.

    $ stet build -o tmp/pathtriage
    $ export PATH="$PWD/tmp:$PATH"
    $ mkdir -p /tmp/demo/out && cd /tmp/demo
    $ echo 'const char *source = __FILE__, *self = "/proc/self/exe";' > main.c
    $ gcc -g -c "$PWD/main.c" -o out/main.o

Give pathtriage the files or folders to search. Type the commands after each `>`, to ignore the
group that's harmless and to map the build folder. Your GCC may give other counts.

    $ pathtriage out > flags
      1. /tmp/demo  (5 leaks in 1 file)
              5  out/main.o
      2. /proc/self/exe  (1 leak in 1 file)
              1  out/main.o
    Type pick to choose prefixes, done to print the flags, or help for more.
    > ignore 2
      1. /tmp/demo  (5 leaks in 1 file)
              5  out/main.o
    Ignored 1 leak.
    > map 1 .
    /tmp/demo -> .  (matches 5 leaks)
    > ignores
    /proc/self/exe
    > done
    These flags match 5 of 5 leaks.
    $ cat flags
    -ffile-prefix-map=/tmp/demo=.

Put what `ignores` showed in a file, which you'd keep with your sources. Then rebuild with the
flags, and check the result.

    $ echo /proc/self/exe > allow.txt
    $ gcc -g $(cat flags) -c "$PWD/main.c" -o out/main.o
    $ pathtriage --check --known /tmp/demo --ignore-from allow.txt out && echo clean
    Ignored 1 leak.
    clean

Before you rely on that check, read [Limits and known bugs](#limits-and-known-bugs).

## Commands and exit codes
| Command | What it does |
|-|-|
| `list`, `filter TEXT` | Lists all the groups, or those that match part of a path |
| `show NUMBER` | Lists all of a group's files and paths |
| `depth N` | Regroups by the first N folders. It starts at 2, or at `--depth` |
| `ignore GROUP...`, `unignore PREFIX` | Hides the leaks below some prefixes, or drops an ignored prefix, and regroups |
| `ignores` | Shows the ignored prefixes, as lines for `--ignore-from` |
| `pick` | Opens a menu of the listed groups. Type to filter, Tab to mark, and Enter to go on |
| `map GROUP NEW`, `unmap GROUP` | Sets or drops a mapping. GROUP is a number or any prefix. Quote as in a shell |
| `maps` | Shows the mappings and their conflicts |
| `done`, `quit` | Checks the set and prints the flags, or leaves without them |

Only the flags go to standard output, and the end of input counts as `done`, so
`echo 'map /tmp/demo .' | pathtriage out > flags` works too.

Two options read no commands, and they can't be given together. `--list` just prints the groups.
`--check` prints each group that isn't ignored, with its files and paths. Both print to standard
output.

The program exits with 1 if the set is rejected or `--check` finds a leak, and with 2 for a wrong
argument or a piped command that's refused. Otherwise it exits with 3 if some of the outputs
couldn't be searched, whatever you ignore, and else with 0.

## Mappings and flags
A set is rejected if one prefix contains another, or if a replacement makes a path that another
prefix matches. If you map `/srv/sdk` to anything, and `/home/ann/app` to `/srv`, you're told:

    Conflict between /home/ann/app and /srv/sdk: /home/ann/app/sdk becomes /srv/sdk, which /srv/sdk matches.

### For GCC and Clang
Keep the flags in their order. GCC and Clang ignore folder boundaries, so if you map `/home/ann` and
`/home/anna` leaked too, an extra flag maps that one to itself. GCC's assembler applies the flags a
second time. So such a lookalike also gets a flag if it's in a replacement, or in what a leaked path
becomes.

With GCC, no flag can keep a mapping from its own result. If one would change a leaked path again,
as `/build` to `/build/pkg` does, the set is still accepted, but `done` warns you:

    Warning: GCC may rewrite /build/a.c twice, to /build/pkg/pkg/a.c.

Each such mapping gets one line, in the order of `maps`, which names its first such path in byte
order.

### For rustc
With `--rustc`, you get one `--remap-path-prefix` flag for each mapping, in byte order of the
prefixes. With `--list` or `--check`, the option changes nothing.

In a Cargo project of your own, save the flags as above, and rebuild with
`RUSTFLAGS="$(cat flags)" cargo build`. You'll usually map both the project's folder and the
`.cargo` in your home folder. Rust's own library leaks paths too, such as those in `/rustc`, so list
those in `allow.txt`.

Cargo splits `RUSTFLAGS` at spaces, and leaves any quotes in. So if the flags have quotes, as they
do for a name with a space or a letter outside ASCII, have a shell read them first:

    eval "set -- $(cat flags)"
    CARGO_ENCODED_RUSTFLAGS=$(IFS=$(printf '\037'); printf %s "$*") cargo build

rustc compares whole folder names, and applies the flags once. So there are no lookalike flags, and
no warning of a second rewrite. An empty replacement is printed as `/`, since rustc would otherwise
drop the slash that follows the prefix.

It also passes over extra slashes and lone `.` names, so with `--rustc` the check for conflicts does
too. `/srv//sdk` then conflicts with `/srv/sdk`, as a prefix or as a replacement.

## What it finds
Nothing marks a path in a binary, so the search goes by a path's shape, and by known prefixes. Those
are `/home`, `/Users`, `/root` and `/tmp`, and also `$PWD`, `$HOME` and `$TMPDIR` if they're at
least two folders deep. To add one, give `--known '/srv/my build'`. A script that may run outside
the build folder should always give that folder.

A known prefix is found even if it's joined to the text before it. Rust, Go and `.pyc` files also
join other text to a string's end, so a known prefix of two or more folders counts whatever follows
it. The leak is listed as it's spelled. With `--known /srv/ci/app`, `no name/srv/ci/appassets` gives
`/srv/ci/appassets`. Such a prefix also starts a leak in a URL, and anywhere in a path that begins
`./` or `../`. So with `--known /home/ann/app`, `../../home/ann/app/a.js` is listed as
`/home/ann/app/a.js`.

The search looks inside gzip, zip, tar and ar files, and compressed ELF sections. A member is named
as in `lib.a(main.o)`. If gzip files are joined into one, each header is searched, and their data is
searched as one file. A zip is found by its end, whatever comes before it.

An installer's payload is searched or reported as a file of its format would be, under the
installer's name, so a member is `setup.sh(app)`. A payload is data in any format that the program
looks inside or names as not searched. It runs to the file's end, or to a zip there, which is
searched too. It starts in one of two places:
- In a file that begins `#!`, it starts at the first line that begins such data. A script that's all
  UTF-8, with no zero byte, has none.
- In an ELF file, it starts where the headers, sections and segments have all ended, perhaps after
  zero bytes.

## What's ignored
`--ignore PREFIX` ignores one prefix, and `--ignore-from FILE` the prefix on each line of a file,
with no quoting. White space at a line's ends is dropped, and then empty lines and those that begin
`#` are skipped. An unreadable file or a wrong line exits with 2 before any search. Both options can
be repeated, and they add up. They don't change what the search finds, so a prefix with a space in
it has to be `--known` too.

A leak is ignored if an ignored prefix matches it, up to a folder boundary. One exception protects
your build folder. The leak stays if it spells a known prefix of two or more folders, at its start
or further in, that ends beyond the longest ignored prefix that matches. So with
`--ignore /usr --known /usr/src/app`, all of `/usr/src/app/a.c`, `/usr/src/appN` and
`/usr/lib/debug/usr/src/app/a.dbg` stay. Ignoring `/usr/src/app` too hides only the first.

The groups, filters, menu and "match" counts are as if the ignored leaks had never been found, and
each listing ends with their count, on standard error. An ignored prefix can still be mapped, and
ignored paths still get lookalike flags and warnings.

## Limits and known bugs
### Where `--check` can pass on a leak
These paths are missed unless their folder is known, so give your build folder with `--known`:
- A path is missed if it's joined to the text before it, as in `Z/srv/ci/a.py`. So are
  `//srv/ci/a.c`, `/2027/ci/a.c` and `../../home/ann/app/a.js`.
- A lone folder, such as `/io` or `/workspace/`, is only found as a whole string or a link's text,
  so `cd /build && make` is missed. Its name also needs two bytes, since machine code often spells a
  name of one byte, such as `/w`.
- A path ends at a space. So `/opt/app (copy)/a.c` counts as `/opt/app`, and is ignored with it,
  unless `/opt/app (copy)` is known.

These are missed or ignored even if their folder is known:
- A known folder of one name is ignored along with the text that it's joined to. So
  `--known /build --ignore /usr` hides `/usr/share/app/build/data`.
- Such a folder has to end at a folder boundary, though full stops may end the path. So
  `--known /build` finds `Built in /build.`, but `/build.old` is another name.
- Such a folder is passed over in a URL, and in a path that begins `./` or `../`, even one that's
  joined to an option, as in `-I./src`. A linker can store `/build` as the end of `./build`, so
  check the object files too.
- Further into a path, a known prefix with a space in it protects nothing, since the leak ends at
  the space. So with `--ignore /usr --known '/usr/src/my app'`, the path
  `/usr/lib/debug/usr/src/my app/a.dbg` is found as `/usr/lib/debug/usr/src/my`, which is ignored.
- Curly quotes count as part of a name, so `‘/build’` is missed. `‘/srv/ci/app’` is listed only if
  it's known, and then with its closing quote.
- A path with JSON's escaped slashes, `\/srv\/ci\/app`, is missed, and so is anything in base64.

This data isn't unpacked or followed, and you aren't told:
- Compressed data is searched as plain bytes if it's in a format that the program doesn't know, such
  as `.lzma` or PNG, or in a place where it doesn't look. That includes a compressed file in a
  program's own data, or inside the second of two joined gzip files.
- Only zeros may come between a program and its payload. Some programs end with a signature or a
  short trailer, as this one's own binary does. A tarball that's added to one of those is searched
  as plain bytes.
- A damaged zip is missed unless it's in one of the places that are given below. So it's missed
  after a Windows or macOS program, other binary data or an unfinished line. So are the middle
  pieces of a split zip.
- Links below an output aren't followed, so a folder of links to the real outputs passes. So does an
  empty folder.

### Known bugs
These three bugs aren't mended yet:
- A URL with a port, a password or an IPv6 host can be listed as a leak. So
  `http://localhost:8080/home/index.html` gives `/home/index.html`.
- A tar with a volume label (`tar -V`) is reported as unreadable, and its members aren't unpacked.
  That can also happen to a library whose members have full paths (`ar P`).
- A link of over 100 bytes in a tar is counted twice, once as a cut-off path that doesn't exist.

### What's named as not fully searched
Each of these is named, in an archive too, and keeps the run from ending as a success:
- The program can't unpack xz, zstd, bzip2, LZ4, lzip, 7z, RPM or SquashFS, so unpack those first.
- It can't search the link-time optimization data that GCC writes with `-flto`, even with
  `-ffat-lto-objects`. An ELF file with a section whose name begins `.gnu.lto_` is named, and the
  paths in the rest of it are still listed. Search the linked result, or build without `-flto`.
- It can't search LLVM bitcode, which Clang's `-flto` and Rust write, whether that's a whole file or
  a `.llvm.lto` or `.llvmbc` section. Nor can it search the xz in `.gnu_debugdata`, or the code that
  GCC's `-fopenmp` keeps in `.gnu.offload_lto_` sections.
- A zip is named if its end is damaged, or is in another piece of a split zip. That's so long as a
  member's header starts the file or a payload, follows whole lines of text at the file's start,
  such as a `.bat` launcher, or follows the four-byte mark that begins a jmod or a split zip.
- Of zips that are joined, only the last is unpacked. Nor is a member unpacked if a zip's directory
  leaves it out, as that of one that was patched in place may, or if a tar stores it as sparse, even
  a plain one.
- In a script that isn't all text, a line that only spells a format's mark begins a payload. So such
  a script is named if a line of it starts with `hsqs` or `BZh91AY&SY`, and a real payload after
  that line isn't unpacked.
- If an installer is another's payload, and its own is an ar that ends with a zip, that ar is named
  as unreadable.

### Other limits
- Text that only looks like a path may be listed. XML's `</root>` and `</home>` are, and so is the
  relative `src/home/a.js`. Ignoring `/root` or `/home` to quiet them also hides real leaks there
  that aren't known.
- With `--known /srv/ci/app`, a real lookalike such as `/srv/ci/apple` is listed too. Ignoring it by
  its own name quiets it.
- A known prefix after a name like a file's starts a new path. So `/home/ann.lee/tmp/build` is
  listed as `/home/ann.lee` and `/tmp/build`, unless `/home/ann.lee` is known.
- A leak with text joined to its end, such as `/srv/ci/appassets`, isn't counted as matched by a
  mapping of `/srv/ci/app`, since mapped and ignored prefixes have to end at a folder boundary.
- A flag may not mend a leak in a URL or a relative path, though it's counted as matched, since a
  compiler only rewrites the start of a path.
- With `--rustc`, the groups and the "match" counts still go by spelling, so rustc may rewrite a
  leak that isn't counted as matched.
- GCC rewrites a lookalike folder that wasn't in the searched outputs, since it gets no flag of its
  own. With `/srv/app` mapped to `.`, a new `/srv/apple/b.c` is recorded as `.le/b.c`.
- After a rejected `done`, unmapping everything and typing `done` again still exits with 1.
- Naming a folder in two spellings, as in `pathtriage out ./out`, doubles its counts.
- Each file is held in memory, with what it unpacks to.

## What's proved and what's tested
### Proved
Finding paths, counting them and noticing what wasn't searched are only tested. So nothing here
proves that an output has no other leak.

These are proved of conflicts:
- A prefix matches a path exactly when it's the whole path or is followed there by a slash.
- A set is accepted exactly when no rewrite changes whether or how another matches, on any path.
  With `--rustc`, extra slashes and lone `.` names are passed over in judging that.
- Two rewrites from an accepted set give the same result in either order, on a path as it's spelled.
- If anything is mapped, `done` gives flags or a rejection, and flags only if there's no conflict.
- A rejection names every pair of prefixes that conflicts. Each conflict that's found is real, and
  has a path that shows it.

These are proved of the flags for rustc:
- There's exactly one for each mapping, and no other. They're in byte order of their prefixes, and
  come with no warning.
- Any path that a mapping matches, found or not, is matched by that mapping's flag and by no other,
  as rustc compares paths.

These are proved of the flags for GCC and Clang, which ignore folder boundaries and use the last
flag that matches:
- With the flags in their order, any path that a mapping matches is rewritten as that mapping says.
- Every other path that was found is left alone. So is one that wasn't found, unless it's in a
  lookalike folder, such as `/home/anna` if `/home/ann` is mapped.
- If the flags are applied twice, a path that was found changes again exactly when its own mapping
  would change it again. Just those mappings are judged to need a warning, and if there's any, the
  flags come with at least one.

These are proved of ignoring:
- A path is ignored exactly as "What's ignored" says. So if it spells a known prefix of two or more
  folders, anywhere and whatever follows, it's only ignored by a prefix that reaches at least as
  far. A build folder of one name, such as `/build`, has no such protection.
- The count of ignored leaks is the sum of just those paths' counts.
- `--check` gives 1 if any path that was found isn't ignored. Otherwise it gives 3 if anything was
  recorded as not searched, and else 0. That's so long as it can write its output.
- Whatever you ignore, the same mappings get the same flags, conflicts and warnings from `done`.
- `ignore` and `unignore` keep the depth, the filter and the mappings, and change nothing if they're
  refused. A session's groups are always those for its depth and its ignored prefixes.

These are proved of groups:
- Each path that was found is either ignored and in no group, or in exactly one, whose prefix
  matches it. If several groups' prefixes match it, it's in the one with the longest.
- No group is empty, and no two have the same prefix.
- At depth N, two paths share a group exactly when their folders have the same first N names. A
  group's prefix is the longest folder that its paths share.
- A group's count is the sum of its paths' counts. Its files are just those that its paths were
  found in, each once and with its own count. Groups are numbered from the highest count.

The compiler also checks that no file is written.

### Where the proofs stop
- They don't cover reading your options and commands. So they speak of the mappings, the compiler
  and the ignored and known prefixes as the program understood them.
- They don't cover printing: laying out the groups, spelling and quoting the flags, and passing on
  the exit code.
- Whether a path's last name is a file's or a folder's is a guess, which they take as given.
- That GCC, Clang and rustc act as described here isn't proved.

### Checked at run time
The paths that are grouped are absolute and have no final slash, and neither side of a printed flag
holds `=` or a control character. The program stops if one of those is false.

### Only tested
- Finding paths, reading folders and archives, reporting what wasn't searched, and the exit codes
  are tested. Generated outputs, with a path planted in each piece of their data, test that a file
  is reported exactly when a path in it was missed. They include installers, damaged zips, and files
  that only spell a format's mark, or have no payload. Scripts try real archives and installers, and
  GCC's `-flto`.
- Generated texts and prefixes test that each spelling of a known prefix of two or more folders,
  with no space, is wholly in a path that's found. Generated texts also test that slashes and full
  stops at a path's end hide nothing.
- The commands, the filter, the menu, the "matches" counts, and the rest of a conflict's wording are
  tested. A generated session is compared with a plain model, so no pair is named that doesn't
  conflict.
- Tests cover which prefixes the options, files and commands ignore, the `Ignored` line, and what
  `--check` prints. Generated sessions are compared with ones that never found the ignored leaks,
  and with ones that ignore nothing. A script checks a real rebuild with GCC.
- A plain model tests that `done` prints one warning for each mapping that needs it and no other,
  and their order and wording. One warning is also compared with what GCC writes.
- Tests cover how groups are laid out, and that an output's names and text can't act on the
  terminal.
- Tests cover that `--rustc` chooses rustc, and the rest of its replies. Generated sessions, with
  extra slashes and full stops, are compared with a plain model.
- Scripts give the flags' text to a real shell, to GCC and to rustc. Clang hasn't been tried, and
  Cargo only by hand.
