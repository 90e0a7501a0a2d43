# Notes

## Open questions
None.

## Rules that must always hold
1. I'm never given flags in which one rewrite changes whether or how another matches, on any path.
   My set is rejected only for such a conflict, and I'm told each pair of prefixes involved.
2. A mapped or ignored prefix matches only up to a folder boundary, so mapping `/home/ann` leaves
   `/home/anna` alone.
3. Each leak is either counted as ignored, or is in exactly one group, whose prefix matches it. It's
   ignored just when an ignored prefix matches it, and it spells no known prefix of two or more
   folders that ends beyond the longest such match.
4. If some of my outputs couldn't be searched, I'm told which, and the run doesn't end as a success.
   That includes any data that can't be searched inside a format that the program looks inside, and
   any path in an installer's payload that isn't listed.
5. An output that was searched in full is never reported as unsearched. So a script or a program
   isn't reported for a payload that it doesn't have, and nor is a file for spelling a zip's mark
   where README.md doesn't take a zip to be.
6. My outputs are only read, and nothing in them can act on my terminal or my shell.
7. If a mapping would rewrite one of my leaked paths twice, I'm warned, and otherwise I'm not.
   rustc applies the flags only once, so `--rustc` never warns.
8. `--check` succeeds exactly when everything was searched and every leak is ignored. So if searched
   data spells a known prefix of two or more folders, whatever follows it, `--check` fails unless I
   ignored a prefix that reaches at least as far into that path. The one exception is a prefix with
   a space in it, further into a path.
9. Whatever I ignore, the same mappings give the same flags, conflicts and warnings.
10. When I'm given flags for rustc, there's exactly one for each of my mappings, and no other.
11. Slashes and full stops at the end of a path never keep it from being found.

## Other rules
### Finding paths
- Paths are Unix paths in UTF-8, compared as they're spelled. `..` and links aren't resolved.
- A name is made of letters, digits, `. _ - + @ ~ %` and printable characters outside ASCII. Slashes
  and full stops at a path's end are dropped. But a path isn't cut or divided inside a known prefix
  that starts it, or inside one of two or more folders that has no space.
- A known prefix of one folder does count in a URL, or after `./` or `../`, if a file's name comes
  just before it, or a byte that gives the path's length. A longer one counts after `lib/../` too.
- A path that begins `./` or `../` just after an option, which is `-` and any letters, is judged as
  it is after a space.
- A path with no known prefix has to start a word or follow an option such as `-I`, begin with an
  ASCII letter or `_`, and have two names and six bytes, unless it's a lone folder.
- A lone folder is a whole string if it has a zero byte or the data's edge on each side. Slashes and
  full stops may come before the second. Each ELF section is data of its own.

### Files and archives
- The text of a link below an output is searched, and pipes and devices there are passed over. A
  link that's named as an output is followed.
- Unpacking stops 32 levels deep, and says so. A payload counts as a level. It can be an ELF file,
  but not another script.
- The lines before a damaged zip count as text if they have no zero byte, so they needn't be UTF-8.
  What follows them is a member's header if it has the mark, and a zero byte in its first 30 bytes.
- A split zip begins with `PK` and the bytes 7 and 8, or with `PK00`. It or a jmod can be a payload.
- An ELF file whose segments run past its end has no payload, and isn't reported for that.
- An ELF file is reported once for all of its `.gnu.lto_` sections, and again for any other reason.
  If its sections' names are damaged, it's reported if such a name is anywhere in its bytes.

### Listing and ignoring
- A count is of occurrences. A filter keeps the groups' numbers, and `depth` changes them.
- A filter matches prefixes loosely, and the paths in a group exactly. It lasts until `list`.
- A session lists five files for each group, and `--list` gives them all.
- The `Ignored` line counts every ignored leak, whatever the filter, and follows `No group matches`
  too. `show` and the menu don't have it.
- `unignore` takes one prefix, and no number.
- In a file of prefixes, white space is Unicode's, and a byte-order mark at the start is dropped. A
  line that isn't UTF-8 is wrong, unless it's a comment. Only the first wrong line is named.
- A prefix that ends in a space can be ignored by an option or a command, but not from a file.

### Mapping
- A prefix matches only from a path's start. So `/home/ann` conflicts with `/home/ann/build`, but
  `/build` doesn't.
- Mapping a prefix again replaces its mapping. One that conflicts is reported at once, but kept.
- A mapping can't conflict with itself, and two can have the same replacement.
- With `--rustc`, `/a//b` and `/a/./b` are still two mappings, and `/.` conflicts with any other. A
  flag has each side as it was typed.
- Slashes at the end of a prefix or a replacement are dropped. Neither can hold `=` or a control
  character, and `/` can't be a prefix.
