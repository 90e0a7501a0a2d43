# Reviews

## 2027-01-07
Tried, on the built program:
- About 5 GB of a system's programs, libraries and archives, and 20,000 archives, installers and ELF
  files with random damage. Nothing panicked.
- Files that were cut short, nested, given twice or oddly named, and text that resembles a path.
- Piped sessions with odd quoting and numbers, and the menu on a terminal.
- Rebuilds with GCC, with ten odd replacements, and one with Cargo.
- 500,000 groups, 200,000 members, a 6 MB path and a 5 GB file. None took over 4 seconds.

No bug was found in the conflicts, the flags or the grouping.

### Bugs
1. **A known folder is missed if a full stop follows it, and `--check` succeeds.**

       printf 'Built in /build.\n' > f; pathtriage --check --known /build f

   It should list `/build` and exit with 1, as it does without the full stop. NOTES.md says that
   full stops at a path's end are dropped, and README.md gives `--known` as the way to have a folder
   found. It prints nothing and exits with 0. The same happens to that string in a compiled C
   program, and to these:
   - `Compiling in /build...` with `--known /build`, and `Built in /root.` with no option.
   - `see ../../home/ann/app.` with `--known /home/ann/app`.
   - `Built in /usr/src/my app.` with `--known '/usr/src/my app' --ignore /usr`, which is counted as
     ignored, though it starts with the known prefix. Without the full stop, it exits with 1.

2. **A URL with a port is listed as a leak, and `--check` fails.**

       printf 'http://localhost:8080/home/index.html\n' > f; pathtriage --check f

   It should print nothing and exit with 0, as it does without `:8080`. NOTES.md and README.md say
   that a known prefix of one folder doesn't count in a URL. It lists `/home/index.html` and exits
   with 1. Likewise `https://api.example.com:8443/scim/v2/Users/42` gives `/Users/42`,
   `https://u:p@example.com/tmp/x` gives `/tmp/x`, and `http://[::1]/api/v1/x` gives `/api/v1/x`.

3. **A relative path that's joined to an option is listed as a leak, and `--check` fails.**

       printf 'cc -I./src/inc -I../tmp/gen\n' > f; pathtriage --check --known /src f

   It should print nothing and exit with 0, as it does with a space after each `-I`. NOTES.md says
   that a known prefix of one folder doesn't count after `./` or `../`. It lists `/src/inc` and
   `/tmp/gen`, and exits with 1.

4. **Two kinds of sound archive, from GNU's own tools, are reported as unreadable.**

       mkdir v; echo hi > v/a; tar cf v.tar -V 'release 1' v; pathtriage --check v.tar

   It should exit with 0, since README.md says that it looks inside tar and ar files. It says
   "it can't be read as tar" and exits with 3. No member of such a tar is unpacked, so a path in a
   gzipped member is listed only if the tar is made without `-V`. Likewise
   `ar rcsP lib.a /tmp/r/f.o` makes a library that GCC links, but that "can't be read as ar". With a
   longer path for the member, it's read.

### For the owner to decide
README.md or NOTES.md gives each of these limits, and each was seen. With the first four, `--check`
succeeds without a warning, though a build path is there.
- **A build folder of one name, such as `/build` or `/root`, can be ignored along with the text
  before it, even if it's `--known`.** rustc joins strings, so a program with
  `["/usr/share/app", "/build/data"]` holds `/usr/share/app/build/data`, which
  `--known /build --ignore /usr` hides. Such folders are usual in containers.
- **A known prefix with a space protects nothing further into a path,** as in README.md's example.
- **Some compressed data isn't unpacked or reported:** a tarball in a C array, after a program's
  trailer, in the second of two joined gzip files or in a script as base64, and a `.lzma` file.
- **Some paths are missed unless they're `--known`:** `cd /build && make`, `Z/srv/ci/a.py`,
  `//srv/ci/a.c`, `/2027/ci/a.c` and `../../home/ann/app/a.js`.
- **GCC rewrites a lookalike folder that wasn't in the searched outputs.** With `app` mapped to `.`,
  a new `apple/b.c` beside it is recorded as `.le/b.c`.

They don't give these two:
- After a rejected `done`, unmapping everything and typing `done` again prints "Nothing is mapped."
  and still exits with 1. Unmapping just one of the pair exits with 0.
- Naming a folder in two spellings, as in `pathtriage out ./out`, doubles every count.
