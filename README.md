# pathtriage

Finds absolute paths that leaked into a build's outputs, groups them by their leading folders, and
turns the prefixes that you pick into `-ffile-prefix-map` flags for GCC and Clang. It rejects a set
of mappings in which one rewrite would change whether or how another matches.

## Running it
Build it with `stet build -o tmp/pathtriage`, and give it files or folders. It only reads them.

    $ mkdir -p /tmp/demo/out && cd /tmp/demo
    $ printf '\0/home/ann/app/main.c\0/home/ann/app/lib/util.c\0/srv/sdk/api.h\0' > out/app
    $ pathtriage out
      1. /home/ann/app  (2 leaks in 1 file)
              2  out/app
      2. /srv/sdk  (1 leak in 1 file)
              1  out/app
    Type pick to choose prefixes, done to print the flags, or help for more.
    > map 2 sdk
    /srv/sdk -> sdk  (matches 1 leak)
    > map 1 /srv
    /home/ann/app -> /srv  (matches 2 leaks)
    Conflict between /home/ann/app and /srv/sdk: /home/ann/app/sdk becomes /srv/sdk, which /srv/sdk matches.
    > map 1 .
    /home/ann/app -> .  (matches 2 leaks)
    > done
    These flags match 3 of 3 leaks.
    -ffile-prefix-map=/home/ann/app=. -ffile-prefix-map=/srv/sdk=sdk

| Command | What it does |
|-|-|
| `list`, `filter TEXT` | Lists all the groups, or those that match part of a path |
| `show NUMBER` | Lists all of a group's files and paths |
| `depth N` | Regroups by the first N folders. It starts at 2, or at `--depth` |
| `pick` | Opens a menu of the listed groups. Type to filter, Tab to mark, and Enter to go on |
| `map GROUP NEW`, `unmap GROUP` | Sets or drops a mapping. GROUP is a number or any prefix. Quote as in a shell |
| `maps` | Shows the mappings and their conflicts |
| `done`, `quit` | Checks the set and prints the flags, or leaves without them |

Only the flags go to standard output, and the end of input counts as `done`, so
`echo 'map /home/ann/app .' | pathtriage out > flags` works. `pathtriage --list out` just prints
the groups.

Keep the flags in their order. Compilers ignore folder boundaries, so if you map `/home/ann` and
`/home/anna` leaked too, an extra flag maps that one to itself.

It exits with 1 if the set is rejected, with 2 for a wrong argument or a piped command that's
refused, and with 3 if some of the outputs couldn't be searched.

## What it finds
It looks inside gzip, zip, tar and ar files, and compressed ELF sections. It names any xz, zstd,
bzip2, LZ4, lzip, 7z, RPM or SquashFS file or member as not searched, so unpack those first. Other
formats are searched as plain bytes, and so is a program's own data, even if there's a compressed
file in it. If gzip files are joined into one, each header is searched, and their data is searched
as one file. Of zips that are joined, only the last is unpacked, and the file is named as not fully
searched. So is a zip with a member that its directory leaves out. Each file is held in memory, with what it unpacks to.

It can't search the link-time optimization data that GCC writes with `-flto`, even with
`-ffat-lto-objects`. An ELF file with a section whose name begins `.gnu.lto_` is named as not fully
searched, in an archive too, and the paths in the rest of it are still listed. Search the linked
result, or build without `-flto`. LLVM bitcode, which Clang's `-flto` and Rust write, is named too,
whether it's a whole file or a `.llvm.lto` or `.llvmbc` section. So is the xz in `.gnu_debugdata`.

Nothing marks a path in a binary, so it goes by shape, and may list text that only looks like one.
A path ends at a space, and is missed if it's joined to the text before it, unless it starts with a
known prefix. To be sure of a folder, add `--known '/srv/my build'`. NOTES.md lists those that are
known already.

## What's proved and what's tested
Proved:
- The check accepts a set exactly when no rewrite changes whether or how another matches, on any
  path. Two rewrites from such a set give the same result in either order.
- The check finds every pair that conflicts, and each conflict has a path that shows it.
- A prefix matches a path exactly when it's the whole path or is followed there by a slash.
- Grouping puts each path in exactly one group, whose prefix matches it.

The compiler checks that printing flags takes a set that passed, and that no file is written.

Only tested: finding paths, reading archives, reporting what wasn't searched, which paths share a
group, the counts, the filter, the menu and the commands, how conflicts are worded, and the flags'
text and the extra flags, which a script also tries with GCC. They haven't been tried with Clang.
Generated outputs, with a path planted in each piece of their data, test that a file is reported
exactly when a path in it was missed. A script tries that with GCC's `-flto`.
