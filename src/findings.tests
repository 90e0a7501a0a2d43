import gzip
import ./samples {
  ElfForm, Section, ar_member, elf_of, gzip_of, section, stored_gzip_of, tar_end, tar_member,
  v7_tar_member, zip_member, zip_of,
}

// Returns a line for each path in each file, and then one for each gap.
fn found_in(bytes: [u8]) -> List<Text> {
  var findings = Findings.new([]), lines = List<Text>()
  findings.search("out", bytes)
  for path, by_file in findings.counts {
    for file, count in by_file { lines.push("{path} {count} {file}") }
  }

  lines + findings.gaps.map(gap => "{gap.file}: {gap.reason}")
}

// It repeats itself, so that compression hides it.
const leaky = "/opt/app/a.c /opt/app/a.c /opt/app/a.c /opt/app/a.c"

test "compressed files are unpacked, and nothing is counted twice" {
  expect found_in(gzip.compress(leaky)) == ["/opt/app/a.c 4 out"]
  expect found_in(gzip.compress(gzip.compress(leaky))) == ["/opt/app/a.c 4 out"]
  expect found_in(gzip.compress(leaky + " ") + gzip.compress(leaky)) == ["/opt/app/a.c 8 out"]
}

test "the name in a gzip header is searched" {
  expect found_in(gzip_of("", name: "/opt/app/log")) == ["/opt/app/log 1 out"]
}

test "so are its extra field and its comment" {
  expect found_in(gzip_of("", comment: "/opt/app/c")) == ["/opt/app/c 1 out"]
  expect found_in(gzip_of("", "/opt/app/a", "/opt/app/b", "/opt/app/c"))
    == ["/opt/app/a 1 out", "/opt/app/b 1 out", "/opt/app/c 1 out"]
}

test "so is each header of gzip files that are joined into one" {
  expect found_in(gzip_of("a") + gzip_of("b", name: "/home/ann/app/b")) == ["/home/ann/app/b 1 out"]
  expect found_in(gzip_of("", "/opt/app/a") + gzip_of("") + gzip_of("", comment: "/opt/app/a"))
    == ["/opt/app/a 2 out"]
}

test "a later header is searched even if the file is cut short after it" {
  joined = gzip_of("a") + gzip_of("b", name: "/opt/app/b")
  expect found_in(joined[..joined.size - 2])
    == ["/opt/app/b 1 out", "out: its compressed data can't be read to the end"]
}

test "data that only looks like a later header isn't counted twice" {
  inner = gzip_of("", name: " /opt/app/a")
  expect found_in(stored_gzip_of(concat(["text", inner]))) == ["/opt/app/a 1 out"]
}

test "what comes before damage is still searched" {
  packed = gzip.compress(leaky)
  expect found_in(packed[..packed.size - 2])
    == ["/opt/app/a.c 4 out", "out: its compressed data can't be read to the end"]
}

test "a format with no decoder is a gap" {
  expect found_in([0x28, 0xb5, 0x2f, 0xfd]) == ["out: zstd can't be unpacked"]
  expect found_in("BZh91AY&SY") == ["out: bzip2 can't be unpacked"]
  expect found_in(concat([[u8(0xfd)], "7zXZ\0"])) == ["out: xz can't be unpacked"]
  expect found_in(['B', 'C', 0xc0, 0xde]) == ["out: LLVM bitcode can't be unpacked"]
}

test "so is another form of such a format" {
  // pzstd begins with a frame that a decoder skips, and any of sixteen marks can begin one.
  expect found_in([each(u8(0x50), 0x5f), 0x2a, 0x4d, 0x18])
    == ["out: zstd or LZ4 can't be unpacked"]
  expect found_in([0x02, 0x21, 0x4c, 0x18]) == ["out: LZ4 can't be unpacked"]
  expect found_in([0xde, 0xc0, 0x17, 0x0b]) == ["out: LLVM bitcode can't be unpacked"]
  expect found_in(elf_of([section(".gnu.offload_lto_.decls.1f", "?")]))
    == ["out: code for an offload device can't be unpacked"]
}

test "unpacking stops at the limit, and says so" {
  var packed = copy leaky.bytes
  for _ in 0..32 { packed = gzip.compress(packed) }
  expect found_in(packed) == ["/opt/app/a.c 4 out"]
  expect found_in(gzip.compress(packed)) == ["out: it's packed more than 32 levels deep"]
}

fn sample_ar() -> List<u8> {
  concat([
    "!<arch>\n",
    ar_member("/", "symbols"),
    ar_member("//", "a_rather_long_name.o/\n"),
    ar_member("a.o/", "/opt/app/a.c"),
    ar_member("/0", "/opt/app/b.c"),
    ar_member("#1/8", "bsd.o\0\0\0/opt/app/c.c"),
  ])
}

fn sample_tar() -> List<u8> {
  concat([
    tar_member("link", "2", "", link: "/opt/app/target"),
    tar_member("././@LongLink", "L", "long/name\0"),
    tar_member("long", "0", "/opt/app/a.c"),
    tar_member("pax", "x", "17 path=pax/name\n"),
    tar_member("pax", "0", "/opt/app/b.c"),
    tar_member("doc.gz", "0", gzip.compress("/opt/app/c.c")),
    tar_end,
  ])
}

fn sample_zip() -> List<u8> {
  packed = gzip.compress(leaky)
  zip_of(packed[10..packed.size - 8], 8)  // Between gzip's header and its trailer is plain deflate.
}

test "a zip's members are unpacked, even if it follows other data" {
  expect found_in(sample_zip()) == ["/opt/app/a.c 4 out(a.o)"]
  expect found_in(zip_of(leaky, 0)) == ["/opt/app/a.c 4 out(a.o)"]
  expect found_in(concat(["#!/opt/python\n", sample_zip()]))
    == ["/opt/python 1 out", "/opt/app/a.c 4 out(a.o)"]
}

test "a zip or a member that can't be read is a gap" {
  expect found_in(zip_of("?", 12)) == ["out(a.o): zip's method 12 can't be unpacked"]
  expect found_in(zip_of("?", 8, flags: 1)) == ["out(a.o): an encrypted member can't be unpacked"]
  expect found_in(zip_of("?", 0)[..40]) == ["out: it can't be read as zip"]
}

const unlisted_gap = "out: a member that isn't in the zip's directory can't be unpacked"

test "so is a zip that another is joined to" {
  expect found_in(concat([each("", "a launcher"), sample_zip(), zip_of("", 0)])) == [unlisted_gap]
}

test "so is a member that the directory leaves out" {
  unlisted = zip_member("?")
  expect found_in(zip_of("", 0, before: unlisted)) == [unlisted_gap]
  expect found_in(concat(["a launcher", zip_of("", 0, before: unlisted)])) == [unlisted_gap]

  // A member that was streamed ends with its sizes, in one of four forms.
  sizes = List.filled(each(0, 12, 16, 20, 24), u8(0))
  expect found_in(zip_of("", 0, after: sizes + unlisted)) == [unlisted_gap]
  expect found_in(zip_of("", 0, after: sizes)) == []
}

test "such a member has no gap of its own if the limit or damage stops the unpacking" {
  archive = zip_of("?", 0, after: zip_member("?"))
  var packed = archive
  for _ in 0..32 { packed = gzip.compress(packed) }
  expect found_in(packed) == ["out: it's packed more than 32 levels deep"]
  expect found_in(concat([sample_elf()[..60], archive])) == ["out: it can't be read as ELF"]
}

test "a launcher that only spells a member's mark isn't a gap" {
  launcher = "looks for PK\u{3}\u{4}"
  expect found_in(concat([launcher, zip_of("", 0)])) == []
  expect found_in(zip_of("", 0, before: launcher)) == []
}

test "data after the end of a compressed stream is a gap" {
  hidden = gzip.compress(leaky)
  gap = "its compressed data can't be read to the end"
  expect found_in(zip_of(gzip.compress("", format: :raw) + hidden, 8)) == ["out(a.o): {gap}"]
  expect found_in(concat([gzip.compress(""), "?", hidden])) == ["out: {gap}"]

  packed = gzip.compress("", format: :zlib) + gzip.compress(leaky, format: :zlib)
  expect found_in(elf_of([ElfForm {}.compressed_section(1, packed)])) == ["out: {gap}"]
}

// Returns a 32-bit, big-endian binary with a compressed section, and no names for its sections.
// `method` is 1 for zlib and 2 for zstd.
fn sample_elf(method: Int = 1) -> List<u8> {
  form = ElfForm { order: :big }
  var binary = elf_of([form.compressed_section(method, gzip.compress(leaky, format: :zlib))], form)
  binary.store_be16(50, 0)  // This is the number of the names' section.
  binary
}

test "a binary's compressed sections are unpacked" {
  expect found_in(sample_elf()) == ["/opt/app/a.c 4 out"]
  expect found_in(sample_elf() + sample_zip()) == ["/opt/app/a.c 4 out", "/opt/app/a.c 4 out(a.o)"]
  expect found_in(sample_elf(2)).has("out: zstd can't be unpacked")
  expect found_in(sample_elf()[..60]) == ["out: it can't be read as ELF"]
}

test "a lone folder is found at the start of a section, as GCC's -gz leaves it" {
  packed = ElfForm {}.compressed_section(1, gzip.compress("/workspace\0a.c\0", format: :zlib))
  expect found_in(elf_of([packed])) == ["/workspace 1 out"]
}

test "a section's first path isn't joined to the end of the section before it" {
  expect found_in(elf_of([section(".text", [0x5d, 0xc3]), section(".rodata", "/workspace\0")]))
    == ["/workspace 1 out"]
  expect found_in(elf_of([section(".data", "abcd"), section(".rodata", "/srv/app/a.c\0")]))
    == ["/srv/app/a.c 1 out"]
}

test "data that only spells a format's mark isn't a gap" {
  expect found_in(elf_of([Section { name: ".rodata", contents: "ZLIB\0\0\0\0", flags: 2 }])) == []
  expect found_in("mustard".pad_start(263)) == []
}

test "a script with the word ustar where a tar has its mark isn't taken for one" {
  text = "#!sh\n".pad_end(244) + "tar --format=ustar -x\n"
  expect found_in(text) == []
  expect found_in(concat([text, gzip_of(leaky)])) == ["/opt/app/a.c 4 out"]
}

const lto_gap =
  "out: it holds link-time optimization data, so search the linked result or build without -flto"

test "any section of link-time optimization data is a gap, even one with nothing in it" {
  expect found_in(elf_of([Section { name: ".gnu.lto_", kind: each(1, 8) }])) == [lto_gap]
  expect found_in(elf_of([section(each(".gnu.lto", ".rela.gnu.lto_a"), "_")])) == []
}

test "so is a section of LLVM's bitcode, or of debug information in xz" {
  expect found_in(elf_of([section(".llvm.lto", "?")])) == [lto_gap]
  expect found_in(elf_of([section(".llvm.lto", "?"), section(".gnu.lto_a", "?")])) == [lto_gap]
  expect found_in(elf_of([section(".llvmbc", "?")])) == ["out: LLVM bitcode can't be unpacked"]
  expect found_in(elf_of([section(".gnu_debugdata", "?")])) == ["out: xz can't be unpacked"]
}

test "what's readable in such a section is still counted, at any depth" {
  var packed = elf_of([section(".comment", "\0"), section(".gnu.lto_.opts", "/src\0")])
  for _ in 0..each(0, 32) { packed = gzip.compress(packed) }
  expect found_in(packed) == ["/src 1 out", lto_gap]
}

test "such a section is noticed after more sections than the header can count" {
  sections = List.filled(70_000, section(".text", "")) + [section(".gnu.lto_a", "")]
  expect found_in(elf_of(sections, ElfForm { is_extended: true })) == [lto_gap]
}

test "such a section is noticed though another one's name is damaged" {
  var bytes = elf_of([section(".gnu.lto_a", "")])
  bytes[bytes.size - 40] = 0xff
  expect found_in(bytes) == [lto_gap]
}

test "damaged names are a gap only if they could hide such a section" {
  (name, gaps) =
    each((".text", List<Text>()), (".gnu.lto_a", ["out: its sections' names can't be read"]))
  packed = ElfForm {}.compressed_section(1, gzip.compress(leaky, format: :zlib))
  var bytes = elf_of([packed, section(name, "")])

  // These hold the number of the names' section, and where a name starts.
  bytes[each(50, bytes.size - 80)] = 0xff
  expect found_in(bytes) == ["/opt/app/a.c 4 out"] + gaps

  // If that section also runs past the end, the whole binary counts as damaged.
  bytes[bytes.size - 17] = 0xff
  expect found_in(bytes) == ["out: it can't be read as ELF"] + gaps
}

test "a leak in an archive is put down to its member" {
  expect found_in(sample_ar()) == [
    "/opt/app/a.c 1 out(a.o)",
    "/opt/app/b.c 1 out(a_rather_long_name.o)",
    "/opt/app/c.c 1 out(bsd.o)",
  ]
  expect found_in(gzip.compress(sample_tar())) == [
    "/opt/app/target 1 out(link)",
    "/opt/app/a.c 1 out(long/name)",
    "/opt/app/b.c 1 out(pax/name)",
    "/opt/app/c.c 1 out(doc.gz)",
  ]
  expect found_in(concat([tar_member("lib.a", "0", sample_ar()), tar_end]))
    .has("/opt/app/a.c 1 out(lib.a)(a.o)")
}

test "a tar in V7's form is looked inside too" {
  object = elf_of([section(".gnu.lto_a", "?")])
  expect found_in(concat([v7_tar_member("a.o", object), tar_end]))
    == [lto_gap.replace("out:", "out(a.o):")]
}

test "a sparse member is a gap, since its bytes aren't stored as the file has them" {
  records = "22 GNU.sparse.major=1\n22 GNU.sparse.minor=0\n23 GNU.sparse.name=app\n"
  contents = concat(["1\n0\n512\n".pad_end(512, '\0'), gzip.compress(leaky), "\0/opt/app/b.c"])
  member = each(
    tar_member("pax", "x", records) + tar_member("GNUSparseFile.1/app", "0", contents),
    tar_member("app", "S", contents),
  )
  expect found_in(concat([member, tar_member("next", "0", "/opt/app/c.c"), tar_end])) == [
    "/opt/app/b.c 1 out(app)",
    "/opt/app/c.c 1 out(next)",
    "out(app): a sparse member can't be unpacked",
  ]
}

test "an archive's own headers are searched" {
  expect found_in(concat([tar_member("/opt/app/a.o", "0", ""), tar_end])) == ["/opt/app/a.o 1 out"]
}

test "a damaged archive is a gap, and is searched as plain bytes" {
  expect found_in(tar_member("a", "0", "/opt/app/a.c tail")[..each(525, 1024)])
    == ["/opt/app/a.c 1 out", "out: it can't be read as tar"]
  expect found_in("!<arch>\n/opt/app/a.c") == ["/opt/app/a.c 1 out", "out: it can't be read as ar"]
}

const script = "#!/opt/shell\n"
const in_script = "/opt/shell 1 out"

test "a payload starts at the first line that begins one, and runs to the end" {
  tar = concat([tar_member("a", "0", concat(["\nhsqs\0", leaky])), tar_end])
  expect found_in(concat([script, tar])) == [in_script, "/opt/app/a.c 4 out(a)"]
  expect found_in(concat([script, gzip_of(leaky), "\n", gzip_of("")]))
    == [in_script, "/opt/app/a.c 4 out", "out: its compressed data can't be read to the end"]
}

test "a script that's all text has none, so a path in an ar of text is put down to the script" {
  expect found_in(concat([script, "!<arch>\n", ar_member("a/", leaky)]))
    == [in_script, "/opt/app/a.c 4 out"]
}

test "compressed data anywhere else isn't a payload" {
  expect found_in(concat([script, "exit ", gzip_of(leaky)])) == [in_script]
  expect found_in(concat(["no script\n", gzip_of(leaky)])) == []
  expect found_in(concat([elf_of([]), "\n", gzip_of(leaky)])) == []
}

test "a payload that's cut short is a gap" {
  expect found_in(concat([script, sample_zip()[..50]]))
    == [in_script, "out: it can't be read as zip"]
  expect found_in(concat([script, tar_member("a", "0", "")[..300]]))
    == [in_script, "out: it can't be read as tar"]
}

test "a payload can be a program with a payload, up to the limit" {
  program = elf_of([])
  expect found_in(concat([script, program, gzip_of(leaky)])) == [in_script, "/opt/app/a.c 4 out"]
  expect found_in(List.filled(40, program).join(""))
    == ["out: it's packed more than 32 levels deep"]
}

test "a zip at the end is read as part of the whole file, and holds no payload" {
  packed = concat(["\nhsqs\0", leaky])
  launcher = each(script, script + "exit ", script + "hsqs is only text here\n")
  expected: List<Text> = [in_script, "/opt/app/a.c 4 out(a.o)"]
  expect found_in(concat([launcher, zip_of(packed, 0)])) == expected

  // Its offsets count from the start of the file, as after zip -A.
  expect found_in(zip_of(packed, 0, before: launcher)) == expected
}

test "a payload before such a zip is searched too" {
  before = concat([script, each(gzip_of(leaky), sample_elf())])
  expect found_in(each(before + sample_zip(), zip_of(leaky, 0, before: before)))
    == [in_script, "/opt/app/a.c 4 out", "/opt/app/a.c 4 out(a.o)"]
}

// Returns a 32-bit binary, with its table of sections at 63, and then its table of segments at 143.
fn segmented_elf() -> List<u8> { ElfForm {}.with_segment(elf_of([]), "hsqs\0", false) }

test "a program with no table of sections can have a payload" {
  var program = segmented_elf()
  program.store_le32(32, 0)
  expect found_in(program) == []
  expect found_in(program + gzip_of(leaky)) == ["/opt/app/a.c 4 out"]
}

test "such a program isn't a gap if the rest of its header is missing" {
  var program = elf_of([])
  program.store_le32(32, 0)
  expect found_in(program[..each(36..=52)]) == []
  expect found_in(program[..35]) == ["out: it can't be read as ELF"]
  expect found_in(concat([program[..36], "\0", "hsqs"])) == []
}

test "a program whose first section has the count of its segments can have a payload" {
  var program = segmented_elf()
  program.store_le16(44, 0xffff)
  program.store_le32(63 + 28, 1)
  expect found_in(program + gzip_of(leaky)) == ["/opt/app/a.c 4 out"]
}

test "a section or a segment that has no bytes in the file doesn't move the payload" {
  var object = elf_of([Section { name: ".bss", kind: 8 }])
  object.store_le32(object.size - 60, 1 << 20)
  expect found_in(object + gzip_of(leaky)) == ["/opt/app/a.c 4 out"]

  // The segment starts far away, and it's either unused or empty.
  var program = ElfForm {}.with_segment(elf_of([]), "?", true)
  program.store_le32(program.size - 28, 1 << 20)
  program.store_le32(program.size - each(32, 16), 0)
  expect found_in(program + gzip_of(leaky)) == ["/opt/app/a.c 4 out"]
}

test "a program whose segments run past its end has no payload, and isn't a gap" {
  var program = segmented_elf()

  // These hold where the table of segments is, and the segment's size.
  program.store_le32(each(28, 143 + 16), 0xffff_ffff)
  expect found_in(program) == []
}

fn expect_nothing_hidden(bytes: [u8]) {
  _ = found_in(bytes)
  var findings = Findings.new([])

  // There are two copies because a member that was cut may now end in the middle of one.
  findings.search("out", concat([bytes, "\0/opt/after/a.c\0".repeat(2)]))
  expect findings.counts.has("/opt/after/a.c") or not findings.gaps.is_empty()
}

test "whatever byte is damaged or cut at, what follows is searched or a gap is reported" {
  named_elf = elf_of([section(".text", "")], ElfForm { is_64_bit: true, is_extended: true })
  for sample in [
    sample_ar(),
    sample_tar(),
    sample_zip(),
    sample_elf(),
    named_elf,
    segmented_elf() + gzip_of("a"),
    concat([script, gzip_of("a"), sample_zip()]),
    gzip.compress(leaky),
    gzip_of("a", name: "a") + gzip_of("b", "extra", "b", "comment"),
  ] {
    var bytes = copy sample
    for at in 0..sample.size {
      expect_nothing_hidden(sample[..at])
      for byte in [u8(0), '7', 0xff] {
        bytes[at] = byte
        expect_nothing_hidden(bytes)
      }

      bytes[at] = sample[at]
    }
  }
}
