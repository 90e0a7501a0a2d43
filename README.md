# pathtriage

Finds absolute paths that leaked into a build's outputs, groups them by their leading folders, and
turns the prefixes that you pick into `-ffile-prefix-map` flags for GCC and Clang, or
`--remap-path-prefix` flags for rustc. It rejects a set of mappings in which one rewrite would
change whether or how another matches. A script can then check that a rebuild leaks nothing but the
paths that you ignore.

## Running it
Build it with `stet build -o tmp/pathtriage`, and give it files or folders. It only reads them.

    $ mkdir -p /tmp/demo/out && cd /tmp/demo
    $ printf '\0/home/ann/app/main.c\0/home/ann/app/lib/util.c\0/srv/sdk/api.h\0' > out/app
    $ pathtriage out
      1. /home/ann/app  (2 leaks in 1 file)
              2  out/app
      2. /srv/sdk  (1 leak in 1 file)
              1  out/app
    Type pick to choose prefixes, done to print the flags, or help for more.
    > map 2 sdk
    /srv/sdk -> sdk  (matches 1 leak)
    > map 1 /srv
    /home/ann/app -> /srv  (matches 2 leaks)
    Conflict between /home/ann/app and /srv/sdk: /home/ann/app/sdk becomes /srv/sdk, which /srv/sdk matches.
    > map 1 .
    /home/ann/app -> .  (matches 2 leaks)
    > done
    These flags match 3 of 3 leaks.
    -ffile-prefix-map=/home/ann/app=. -ffile-prefix-map=/srv/sdk=sdk

| Command | What it does |
|-|-|
| `list`, `filter TEXT` | Lists all the groups, or those that match part of a path |
| `show NUMBER` | Lists all of a group's files and paths |
| `depth N` | Regroups by the first N folders. It starts at 2, or at `--depth` |
| `ignore GROUP...`, `unignore PREFIX` | Hides the leaks below some prefixes, or drops an ignored prefix, and regroups |
| `ignores` | Shows the ignored prefixes, as lines for `--ignore-from` |
| `pick` | Opens a menu of the listed groups. Type to filter, Tab to mark, and Enter to go on |
| `map GROUP NEW`, `unmap GROUP` | Sets or drops a mapping. GROUP is a number or any prefix. Quote as in a shell |
| `maps` | Shows the mappings and their conflicts |
| `done`, `quit` | Checks the set and prints the flags, or leaves without them |

Only the flags go to standard output, and the end of input counts as `done`, so
`echo 'map /home/ann/app .' | pathtriage out > flags` works. `pathtriage --list out` just prints
the groups.

Keep the flags in their order. GCC and Clang ignore folder boundaries, so if you map `/home/ann` and
`/home/anna` leaked too, an extra flag maps that one to itself. So does one for a replacement such
as `/home/anna`, since GCC's assembler applies the flags a second time.

With GCC, no flag can keep a mapping from its own result. If one would change a leaked path again,
as `/build` to `/build/pkg` does, the set is still accepted, but `done` warns you:

    Warning: GCC may rewrite /build/a.c twice, to /build/pkg/pkg/a.c.

Each such mapping gets one line, in the order of `maps`, which names its first such path in byte
order.

It exits with 1 if the set is rejected or `--check` finds a leak, with 2 for a wrong argument or a
piped command that's refused, and with 3 if some of the outputs couldn't be searched.

## From triage to a checked rebuild
First ignore the groups that are harmless, and map your build folder. Here that's `/usr/src/app`.

    $ cd /usr/src/app && make
    $ pathtriage out > flags
      1. /usr/include  (4 leaks in 1 file)
              4  out/app
      2. /proc/self/exe  (3 leaks in 1 file)
              3  out/app
      3. /usr/src/app  (2 leaks in 1 file)
              2  out/app
    Type pick to choose prefixes, done to print the flags, or help for more.
    > ignore 1 /proc
      1. /usr/src/app  (2 leaks in 1 file)
              2  out/app
    Ignored 7 leaks.
    > map 1 .
    /usr/src/app -> .  (matches 2 leaks)
    > ignores
    /proc
    /usr/include
    > done
    These flags match 2 of 2 leaks.

Paste what `ignores` showed into a file, and keep it with your sources:

    $ cat allow.txt
    # The system's own
    /proc
    /usr/include

Then rebuild with the flags, and have a script check the result:

    $ make clean && make CFLAGS="-g $(cat flags)"
    $ pathtriage --check --ignore-from allow.txt out
    Ignored 7 leaks.

`--check` reads no commands, and can't be given with `--list`. It prints each group that's left to
standard output, with its files and paths, and exits with 1 if there's any. Otherwise it exits with
3 if something wasn't fully searched, whatever you ignore, and else with 0.

### What's ignored
`--ignore PREFIX` ignores one prefix, and `--ignore-from FILE` the prefix on each line of a file,
with no quoting. White space at a line's ends is dropped, and then empty lines and those that begin
`#` are skipped. An unreadable file or a wrong line exits with 2 before any search. Both options can
be repeated, and they add up. They don't change what the search finds, so a prefix with a space in
it has to be `--known` too.

A leak is ignored if an ignored prefix matches it, up to a folder boundary. One exception protects
your build folder. The leak stays if it spells a known prefix of two or more folders, at its start
or further in, that ends beyond the longest ignored prefix that matches. So with
`--ignore /usr --known /usr/src/app`, all of `/usr/src/app/a.c`, `/usr/src/appN` and
`/usr/lib/debug/usr/src/app/a.dbg` stay. Ignoring `/usr/src/app` too hides only the first.

`$PWD`, `$HOME` and `$TMPDIR` are known too, so give `--known` in a script that may run outside the
build folder. Further into a path, a known prefix with a space in it protects nothing, since the
leak ends at the space. So with `--ignore /usr --known '/usr/src/my app'`, the path
`/usr/lib/debug/usr/src/my app/a.dbg` is found as `/usr/lib/debug/usr/src/my`. That's ignored, and
`--check` succeeds.

The groups, filters, menu and "match" counts are as if the ignored leaks had never been found, and
each listing ends with their count, on standard error. An ignored prefix can still be mapped, and
ignored paths still get lookalike flags and warnings.

## A Rust rebuild
With `--rustc`, you get one `--remap-path-prefix` flag for each mapping, in byte order of the
prefixes. With `--list` or `--check`, the option changes nothing.

    $ cd /home/ann/app && cargo build
    $ printf 'map /home/ann/app .\nmap /home/ann/.cargo cargo\n' |
        pathtriage --rustc target/debug/app > flags
    $ cat flags
    --remap-path-prefix=/home/ann/.cargo=cargo --remap-path-prefix=/home/ann/app=.
    $ RUSTFLAGS="$(cat flags)" cargo build
    $ pathtriage --check --ignore-from allow.txt target/debug/app

Rust's own library leaks paths too, such as those in `/rustc`, so list those in `allow.txt`.

Cargo splits `RUSTFLAGS` at spaces, and leaves any quotes in. So if the flags have quotes, as they
do for a name with a space or a letter outside ASCII, have a shell read them first:

    $ eval "set -- $(cat flags)"
    $ CARGO_ENCODED_RUSTFLAGS=$(IFS=$(printf '\037'); printf %s "$*") cargo build

rustc compares whole folder names, and applies the flags once. So there are no lookalike flags, and
no warning of a second rewrite. An empty replacement is printed as `/`, since rustc would otherwise
drop the slash that follows the prefix.

It also passes over extra slashes and lone `.` names, so with `--rustc` the check for conflicts does
too. `/srv//sdk` then conflicts with `/srv/sdk`, as a prefix or as a replacement. The groups and the
"match" counts still go by spelling, so rustc may rewrite a leak that isn't counted as matched.

## What it finds
It looks inside gzip, zip, tar and ar files, and compressed ELF sections. It names any xz, zstd,
bzip2, LZ4, lzip, 7z, RPM or SquashFS file or member as not searched, so unpack those first. Each
file is held in memory, with what it unpacks to.

An installer's payload is searched or reported as a file of its format would be, under the
installer's name, so a member is `setup.sh(app)`. A payload is data in any format that it looks
inside or names. It runs to the file's end, or to a zip there, and starts in one of two places:
- In a file that begins `#!`, at the first line that begins such data. A script that's all UTF-8,
  with no zero byte, has none.
- In an ELF file, where its headers, sections and segments have all ended, perhaps after zero bytes.

That has three limits:
- Only zeros may come between a program and its payload. Some programs end with a signature or a
  short trailer, as this one's own binary does. A tarball that's added to one of those is searched
  as plain bytes, so its paths can be missed without a word.
- If a zip follows a payload, the payload stops where the zip starts, and both are searched.
- In a script that isn't all text, a line that only spells a format's mark begins a payload. So such
  a script is named as not fully searched if a line of it starts with `hsqs` or `BZh91AY&SY`, and a
  real payload after that line isn't unpacked.

Compressed data anywhere else is searched as plain bytes, so its paths can be missed without a word.
That includes a compressed file in a program's own data, or inside the second of two joined gzip
files. The same goes for a format that it doesn't know, such as `.lzma` or PNG.

A zip is found by its end, whatever comes before it. If that end is damaged, or is in another piece
of a split zip, the file is named as not fully searched, in an archive too. That's so long as a
member's header starts the file or a payload, or follows one of these:
- Whole lines of text at the file's start, such as a `.bat` launcher.
- The four-byte mark that begins a jmod or a split zip.

Anywhere else, a damaged zip is missed without a word. That includes one that follows a Windows or
macOS program, other binary data or an unfinished line, and the middle pieces of a split zip.

If gzip files are joined into one, each header is searched, and their data is searched as one file.
Of zips that are joined, only the last is unpacked, and the file is named as not fully searched. So
is a zip with a member that its directory leaves out, as one that was patched in place may have. So
is a member that a tar stores as sparse, even a plain one.

It can't search the link-time optimization data that GCC writes with `-flto`, even with
`-ffat-lto-objects`. An ELF file with a section whose name begins `.gnu.lto_` is named as not fully
searched, in an archive too, and the paths in the rest of it are still listed. Search the linked
result, or build without `-flto`. LLVM bitcode, which Clang's `-flto` and Rust write, is named too,
whether it's a whole file or a `.llvm.lto` or `.llvmbc` section. So is the xz in `.gnu_debugdata`,
and the code that GCC's `-fopenmp` keeps in `.gnu.offload_lto_` sections.

Nothing marks a path in a binary, so it goes by shape, and may list text that only looks like one.
A path is missed if it's joined to the text before it, unless it starts with a known prefix. To make
a folder known, add `--known '/srv/my build'`. NOTES.md lists those that are known already.
`--known` is also the remedy for these limits:
- A lone folder, such as `/io` or `/workspace/`, is only found as a whole string or a link's text,
  and its name needs two bytes. One such as `/w` has to be known, since machine code often spells
  a name of one byte.
- A path ends at a space. So `/opt/app (copy)/a.c` counts as `/opt/app`, unless `/opt/app (copy)` is
  known.
- A known prefix after a name like a file's starts a new path. So `/home/ann.lee/tmp/build` is
  listed as `/home/ann.lee` and `/tmp/build`, unless `/home/ann.lee` is known.

Rust, Go and `.pyc` files join other text to a string's end, so a known prefix of two or more
folders counts whatever follows it. The leak is listed as it's spelled. With `--known /srv/ci/app`,
`no name/srv/ci/appassets` gives `/srv/ci/appassets`. A real lookalike, such as `/srv/ci/apple`, is
listed too, and ignoring it by its own name quiets it. A joined leak isn't counted as matched by a
mapping of `/srv/ci/app`, since mapped and ignored prefixes have to end at a folder boundary. So
does a known prefix of one folder, though full stops may end the path. So `--known /build` finds
`Built in /build.`, but `/build.old` is another name.

A known prefix of two or more folders also starts a leak in a URL, and anywhere in a path that
begins `./` or `../`. So with `--known /home/ann/app`, `../../home/ann/app/a.js` is listed as
`/home/ann/app/a.js`. A flag may not mend such a leak, though it's counted as matched, since a
compiler only rewrites the start of a path. A known prefix of one folder, such as `/src` or `/tmp`,
is passed over there, even if the path is joined to an option, as in `-I./src`.

## Known bugs and other limits
These three bugs aren't mended yet:
- A URL with a port, a password or an IPv6 host can be listed as a leak. So
  `http://localhost:8080/home/index.html` gives `/home/index.html`.
- A tar with a volume label (`tar -V`) is reported as unreadable, and its members aren't unpacked.
  That can also happen to a library whose members have full paths (`ar P`).
- A link of over 100 bytes in a tar is counted twice, once as a cut-off path that doesn't exist.

`--check` can succeed though a build folder is there:
- A known folder of one name is ignored along with the text that it's joined to. So
  `--known /build --ignore /usr` hides `/usr/share/app/build/data`.
- A linker can store `/build` as the end of `./build`, which is passed over as a relative path, even
  if `/build` is known. Check the object files too.
- These are missed unless their folder is known: `cd /build && make`, `Z/srv/ci/a.py`,
  `//srv/ci/a.c`, `/2027/ci/a.c` and `../../home/ann/app/a.js`.
- Curly quotes count as part of a name. So `‘/build’` is missed even if it's known, and
  `‘/srv/ci/app’` is listed only if it's known, with its closing quote.
- A path with JSON's escaped slashes, `\/srv\/ci\/app`, is missed even if it's known, and so is
  anything in base64.
- Links below an output aren't followed, so a folder of links to the real outputs passes. So does an
  empty folder.
- The limits above for a known prefix with a space, and for compressed data, also apply.

And there are these:
- XML's `</root>` and `</home>` are listed as leaks, and so is the relative `src/home/a.js`.
  Ignoring `/root` or `/home` to quiet them also hides real leaks there that aren't known.
- GCC rewrites a lookalike folder that wasn't in the searched outputs, since it gets no flag of its
  own. With `/srv/app` mapped to `.`, a new `/srv/apple/b.c` is recorded as `.le/b.c`.
- After a rejected `done`, unmapping everything and typing `done` again still exits with 1.
- Naming a folder in two spellings, as in `pathtriage out ./out`, doubles its counts.

## What's proved and what's tested
### Proved
Finding paths, counting them and noticing what wasn't searched are only tested. So nothing here
proves that an output has no other leak.

Conflicts:
- A prefix matches a path exactly when it's the whole path or is followed there by a slash.
- A set is accepted exactly when no rewrite changes whether or how another matches, on any path.
  With `--rustc`, extra slashes and lone `.` names are passed over in judging that.
- Two rewrites from an accepted set give the same result in either order, on a path as it's spelled.
- If anything is mapped, `done` gives flags or a rejection, and flags only if there's no conflict.
- A rejection names every pair of prefixes that conflicts. Each conflict that's found is real, and
  has a path that shows it.

Flags for rustc:
- There's exactly one for each mapping, and no other. They're in byte order of their prefixes, and
  come with no warning.
- Any path that a mapping matches, found or not, is matched by that mapping's flag and by no other,
  as rustc compares paths.

Flags for GCC and Clang, which ignore folder boundaries and use the last flag that matches:
- With the flags in their order, any path that a mapping matches is rewritten as that mapping says.
- Every other path that was found is left alone. So is one that wasn't found, unless it's in a
  lookalike folder, such as `/home/anna` if `/home/ann` is mapped.
- If the flags are applied twice, a path that was found changes again exactly when its own mapping
  would change it again. Just those mappings are judged to need a warning, and if there's any, the
  flags come with at least one.

Ignoring:
- A path is ignored exactly as "What's ignored" says. So if it spells a known prefix of two or more
  folders, anywhere and whatever follows, it's only ignored by a prefix that reaches at least as
  far. A build folder of one name, such as `/build`, has no such protection.
- The count of ignored leaks is the sum of just those paths' counts.
- `--check` gives 1 if any path that was found isn't ignored. Otherwise it gives 3 if anything was
  recorded as not searched, and else 0. That's so long as it can write its output.
- Whatever you ignore, the same mappings get the same flags, conflicts and warnings from `done`.
- `ignore` and `unignore` keep the depth, the filter and the mappings, and change nothing if they're
  refused. A session's groups are always those for its depth and its ignored prefixes.

Groups:
- Each path that was found is either ignored and in no group, or in exactly one, whose prefix
  matches it. If several groups' prefixes match it, it's in the one with the longest.
- No group is empty, and no two have the same prefix.
- At depth N, two paths share a group exactly when their folders have the same first N names. A
  group's prefix is the longest folder that its paths share.
- A group's count is the sum of its paths' counts. Its files are just those that its paths were
  found in, each once and with its own count. Groups are numbered from the highest count.

The compiler also checks that no file is written.

### Where the proofs stop
- They don't cover reading your options and commands. So they speak of the mappings, the compiler
  and the ignored and known prefixes as the program understood them.
- They don't cover printing: laying out the groups, spelling and quoting the flags, and passing on
  the exit code.
- Whether a path's last name is a file's or a folder's is a guess, which they take as given.
- That GCC, Clang and rustc act as described here isn't proved.

### Checked at run time
The paths that are grouped are absolute and have no final slash, and neither side of a printed flag
holds `=` or a control character. The program stops if one of those is false.

### Only tested
- Finding paths, reading folders and archives, reporting what wasn't searched, and the exit codes.
  Generated outputs, with a path planted in each piece of their data, test that a file is reported
  exactly when a path in it was missed. They include installers, damaged zips, and files that only
  spell a format's mark, or have no payload. Scripts try real archives and installers, and GCC's
  `-flto`.
- That each spelling of a known prefix of two or more folders, with no space, is wholly in a path
  that's found. Both the texts and the prefixes are generated. Generated texts also test that
  slashes and full stops at a path's end hide nothing.
- The commands, the filter, the menu, the "matches" counts, and the rest of a conflict's wording. A
  generated session is compared with a plain model, so no pair is named that doesn't conflict.
- Which prefixes the options, files and commands ignore, the `Ignored` line, and what `--check`
  prints. Generated sessions are compared with ones that never found the ignored leaks, and with
  ones that ignore nothing. A script checks a real rebuild with GCC.
- That `done` prints one warning for each mapping that needs it and no other, and their order and
  wording. They're compared with a plain model, and one with what GCC writes.
- How groups are laid out, and that an output's names and text can't act on the terminal.
- That `--rustc` chooses rustc, and the rest of its replies. Generated sessions, with extra slashes
  and full stops, are compared with a plain model.
- The flags' text, which scripts give to a real shell, to GCC and to rustc. Clang hasn't been tried,
  and Cargo only by hand.
