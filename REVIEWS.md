# Reviews

## 2027-01-07
Tried, on the built program:
- About 5 GB of a system's programs, libraries and archives, and 20,000 archives, installers and ELF
  files with random damage. Nothing panicked.
- Files that were cut short, nested, given twice or oddly named, and text that resembles a path.
- Piped sessions with odd quoting and numbers, and the menu on a terminal.
- Rebuilds with GCC, with ten odd replacements, and one with Cargo.
- 500,000 groups, 200,000 members, a 6 MB path and a 5 GB file. None took over 4 seconds.

No bug was found in the conflicts, the flags or the grouping.

### Bugs
1. **A known folder is missed if a full stop follows it, and `--check` succeeds.**

       printf 'Built in /build.\n' > f; pathtriage --check --known /build f

   It should list `/build` and exit with 1, as it does without the full stop. NOTES.md says that
   full stops at a path's end are dropped, and README.md gives `--known` as the way to have a folder
   found. It prints nothing and exits with 0. The same happens to that string in a compiled C
   program, and to these:
   - `Compiling in /build...` with `--known /build`, and `Built in /root.` with no option.
   - `see ../../home/ann/app.` with `--known /home/ann/app`.
   - `Built in /usr/src/my app.` with `--known '/usr/src/my app' --ignore /usr`, which is counted as
     ignored, though it starts with the known prefix. Without the full stop, it exits with 1.

2. **A URL with a port is listed as a leak, and `--check` fails.**

       printf 'http://localhost:8080/home/index.html\n' > f; pathtriage --check f

   It should print nothing and exit with 0, as it does without `:8080`. NOTES.md and README.md say
   that a known prefix of one folder doesn't count in a URL. It lists `/home/index.html` and exits
   with 1. Likewise `https://api.example.com:8443/scim/v2/Users/42` gives `/Users/42`,
   `https://u:p@example.com/tmp/x` gives `/tmp/x`, and `http://[::1]/api/v1/x` gives `/api/v1/x`.

3. **A relative path that's joined to an option is listed as a leak, and `--check` fails.**

       printf 'cc -I./src/inc -I../tmp/gen\n' > f; pathtriage --check --known /src f

   It should print nothing and exit with 0, as it does with a space after each `-I`. NOTES.md says
   that a known prefix of one folder doesn't count after `./` or `../`. It lists `/src/inc` and
   `/tmp/gen`, and exits with 1.

4. **Two kinds of sound archive, from GNU's own tools, are reported as unreadable.**

       mkdir v; echo hi > v/a; tar cf v.tar -V 'release 1' v; pathtriage --check v.tar

   It should exit with 0, since README.md says that it looks inside tar and ar files. It says
   "it can't be read as tar" and exits with 3. No member of such a tar is unpacked, so a path in a
   gzipped member is listed only if the tar is made without `-V`. Likewise
   `ar rcsP lib.a /tmp/r/f.o` makes a library that GCC links, but that "can't be read as ar". With a
   longer path for the member, it's read.

### For the owner to decide
README.md or NOTES.md gives each of these limits, and each was seen. With the first four, `--check`
succeeds without a warning, though a build path is there.
- **A build folder of one name, such as `/build` or `/root`, can be ignored along with the text
  before it, even if it's `--known`.** rustc joins strings, so a program with
  `["/usr/share/app", "/build/data"]` holds `/usr/share/app/build/data`, which
  `--known /build --ignore /usr` hides. Such folders are usual in containers.
- **A known prefix with a space protects nothing further into a path,** as in README.md's example.
- **Some compressed data isn't unpacked or reported:** a tarball in a C array, after a program's
  trailer, in the second of two joined gzip files or in a script as base64, and a `.lzma` file.
- **Some paths are missed unless they're `--known`:** `cd /build && make`, `Z/srv/ci/a.py`,
  `//srv/ci/a.c`, `/2027/ci/a.c` and `../../home/ann/app/a.js`.
- **GCC rewrites a lookalike folder that wasn't in the searched outputs.** With `app` mapped to `.`,
  a new `apple/b.c` beside it is recorded as `.le/b.c`.

They don't give these two:
- After a rejected `done`, unmapping everything and typing `done` again prints "Nothing is mapped."
  and still exits with 1. Unmapping just one of the pair exits with 0.
- Naming a folder in two spellings, as in `pathtriage out ./out`, doubles every count.

## 2027-01-07, a second review
The bugs above aren't repeated. Tried, on the built program:
- Build folders as GCC, rustc, Go, Python and Java record them, and split or compressed debug data.
- 6,000 nests of gzip, zip, tar, ar and installers with planted paths. Two were reported as
  unreadable, each an installer in an installer, whose ar ends with a zip. None missed a path
  without a word.
- Each of GNU tar's formats, padded gzip, and zips that were streamed, split, padded or cut short.
- File names with escapes or that aren't UTF-8, and the program's output piped into itself.
- The menu with keys typed ahead, a paste, Ctrl-D and a tiny terminal.
- 20,000 known prefixes, 200,000 joined gzip files and long runs of slashes, each in under a second.
  On 100,000 paths, 2,000 piped `map` commands took 17 seconds, and 200 `ignore` commands took 27.

No bug was found in the conflicts, the flags, the grouping or the menu, and nothing panicked.

### Bugs
1. **A known build folder is missed if another string is joined to its end, and `--check`
   succeeds.** Rust and Go join their strings, so this happens to ordinary programs.

       cat > r.rs <<'END'
       fn main() {
           let name = std::env::args().nth(1).expect("no name");
           let p = std::path::Path::new(env!("CARGO_MANIFEST_DIR")).join("assets").join(name);
           println!("{}", p.display());
       }
       END
       CARGO_MANIFEST_DIR=/srv/ci/app rustc r.rs
       printf '%s\n' /rustc /rust /proc /checkout /dev /lib64 /usr > allow.txt
       pathtriage --check --known /srv/ci/app --ignore-from allow.txt r

   It should list a leak and exit with 1. `./r x` prints `/srv/ci/app/assets/x`, and README.md gives
   `--known` as the way to find a path that's joined to other text. It lists nothing and exits with
   0. The program holds `no name/srv/ci/appassets`, and a file of just that text does the same.
   Those bytes could also be a lookalike folder, which mustn't match, but no page gives this as a
   limit. Likewise:
   - A Go program that prints `const dir = "/srv/ci/app"`, built with `-trimpath`, has no `/srv`
     path listed with `--known /srv/ci/app`.
   - The `.pyc` of `BUILD_DIR = "/usr/src/app"` is found as `/usr/src/appN`. So with
     `--known /usr/src/app --ignore /usr`, it exits with 0, where the `.py` exits with 1.
   - With `/home/ann/app` as the Rust program's folder, it lists `/home/ann/appassetsunsafe`. Mapping
     `/home/ann/app` then "matches 0 leaks".

2. **A lone folder is missed if its name is under three bytes or it ends with a slash, and
   `--check` succeeds.**

       echo 'int x;' > a.c; gcc -g -c -ffile-prefix-map=$PWD=/io a.c; pathtriage --check a.o

   That records the folder as a build in `/io` would. It should list `/io` and exit with 1, as it
   does for `/src`. NOTES.md says that a lone folder counts if it has a zero byte on each side, and
   gives it no least length. It prints nothing and exits with 0, as it does for `/ws`. The same
   happens to `const char *d = "/workspace/";` when it's compiled, and to a link to `/workspace/`,
   though NOTES.md says that slashes at a path's end are dropped. Both are found without the slash.

3. **A zip that follows a header or a launcher is passed over without a word if its end is
   damaged.** Make `m.jmod` with `jmod create`, from a class that holds `/home/ann/app/x.txt`.
   `--check` lists that path in `m.jmod(classes/p/A.class)`. Then:

       head -c -10 m.jmod > cut.jmod; pathtriage --check cut.jmod

   It should name the file as not fully searched and exit with 3, by rule 5 in NOTES.md, as it does
   for a jar that's cut in the same way. It prints nothing and exits with 0. So it does if a newline
   is added to the jmod, or to a jar behind a `.bat` launcher, though `jmod list` and `unzip` still
   read those. The first piece of a split zip, from `zip -s 64k`, also exits with 0, with a whole
   member in it that holds a path. Given all the pieces, it names only the last.

4. **A long link in a tar is counted twice, once as a path that doesn't exist.**

       D=/srv/$(printf 'a%.0s' $(seq 100)); mkdir k; ln -s $D/lib.so k/l; tar cf k.tar k
       pathtriage --list k.tar

   It should list one leak in one group, as it does for the folder `k`. It lists two groups. The one
   for `k.tar(k/l)` has only the target's first 100 bytes, and the real path is put down to `k.tar`.
   So `--check --ignore $D` exits with 0 for `k`, but with 1 for `k.tar`. A pax tar has the extra
   path too.

### For the owner to decide
Each of these follows from a rule in README.md or NOTES.md, and each was seen. With the first three,
`--check` succeeds without a warning, though a build path is there.
- **Linking can hide a build folder of one name, even if it's `--known`.** With
  `gcc -g -I./build m.c` recorded as run in `/build`, and a header from `./build`, the linker stores
  `/build` as the end of the string `./build`. That's passed over as a relative path, though
  `readelf` shows `/build` as the compiler's folder. `m.o` fails the check, and the linked program
  passes. So it is for `-I../src` in `/src`.
- **Curly quotes count as part of a name.** So `‘/srv/ci/app’`, as GCC and coreutils quote it, is
  missed even if it's `--known`. So is a path with JSON's escaped slashes, `\/srv\/ci\/app\/a.c`.
- **A folder of links to the real outputs passes,** since links aren't followed. So does an empty
  folder, as a failed build may leave.
- **XML's `</root>` and `</home>` are listed as leaks,** and so is the relative `src/home/a.js`.
  Ignoring `/root` or `/home` to quiet them also hides real leaks there that aren't known.
