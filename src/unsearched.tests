// Draws outputs with a different path planted in each piece of their data, stored as real tools
// store it. The files that are reported have to be just those in which a path was missed.
import gzip
import ./findings { Findings }
import ./samples {
  ElfForm, Section, ar_member, elf_of, gzip_of, section, tar_end, tar_member, v7_tar_member,
  zip_member, zip_of,
}

type SectionKind =
  | data_with_names  // As in a linker.
  | data_like_zlib
  | lto_debug  // GCC's -flto -g writes this in the usual way.
  | lookalike_name
  | zlib
  | old_zlib
  | zstd
  | lto_code
  | lto_declarations
  | lto_offload
  | clang_lto
  | embedded_bitcode
  | mini_debug_info

data GzipFields { has_extra: Bool, has_name: Bool, has_comment: Bool }

// Data that can have a payload after it. Each spells formats' marks where they don't begin one.
type Holder =
  | script
  | latin1_script
  | object(List<SectionKind>, ElfForm)
  | program(ElfForm, is_table_last: Bool, zeros: u8)

// What a zip can follow. A split zip has the second of its marks if it fitted in one piece.
type Lead = nothing | jmod_mark | split_mark | one_piece_mark | blank_line | batch | latin1_batch

type Cut = Int where 1 <= it <= 75  // That's up to the whole of the directory, and four bytes more.
type Damage = cut(Cut) | added(u8)

// Places where a zip's mark doesn't begin a zip.
type Spelling =
  | in_text
  | inside_a_line
  | after_binary_lines
  | after_another_mark
  | after_a_later_mark

type Output =
  | text
  | text_like_tar
  | xz
  | bitcode
  | wrapped_bitcode  // As for Apple's systems.
  | object(List<SectionKind>, ElfForm)
  | gzip(Output, GzipFields)
  | joined_gzips(Output, GzipFields, GzipFields)  // Each has half of the data.
  | zip(Output)
  | zip_after(Lead, Output)
  | damaged_zip(Lead, Damage)
  | damaged_and_whole_zips(Lead, Cut, Output)
  | spelled_zip_mark(Spelling)
  | joined_zips(Output)
  | zip_with_unlisted_member(Output)
  | ar(Output, Output)
  | tar(Output, Output)
  | v7_tar(Output)
  | script_with_marks  // They start its lines, but it's all text.
  | holder_alone(Holder)
  | installer(Holder, Output)

data Planted { path: Text, file: Text, is_readable: Bool }

// A bare path is the hardest to find. It's a lone folder, with no zero byte to mark either end.
type Builder { is_bare: Bool, planted: List<Planted> = [] }

fn Builder.plant(edit self, file: Str, is_readable: Bool) -> List<u8> {
  path = if @is_bare { "/app{@planted.size}" } else { "/opt/app/{@planted.size}.c" }
  @planted.push(Planted { path, file, is_readable })
  if @is_bare { copy path.bytes } else { concat(["\0", path, "\0"]) }
}

fn Builder.plain(edit self, file: Str) -> List<u8> { @plant(file, true) }

// This stands for any encoding that the program has no decoder for.
fn Builder.encoded(edit self, file: Str) -> List<u8> { @plant(file, false).map(byte => ~byte) }

fn Builder.section(edit self, file: Str, kind: SectionKind, form: ElfForm) -> Section {
  match kind {
    :data_with_names => section(".rodata", concat(["\0.gnu.lto_.decls\0", @plain(file)]))
    :data_like_zlib => Section {
      name: ".rodata",
      contents: concat(["ZLIB\0", @plain(file)]),
      flags: 2,
    }
    :lto_debug => section(".gnu.debuglto_.debug_str", @plain(file))
    :lookalike_name => section(".text.gnu.lto_", @plain(file))
    :zlib => form.compressed_section(1, gzip.compress(@plain(file), format: :zlib))
    :old_zlib => {
      section(".zdebug_str", concat([
        "ZLIB",
        [u8(0); 8],
        gzip.compress(@plain(file), format: :zlib),
      ]))
    }
    :zstd => form.compressed_section(2, @encoded(file))
    :lto_code => section(".gnu.lto_main.0.1f", @encoded(file))
    :lto_declarations => section(".gnu.lto_.decls.1f", @encoded(file))
    :lto_offload => section(".gnu.offload_lto_.decls.1f", @encoded(file))
    :clang_lto => section(".llvm.lto", @build(file, :bitcode))
    :embedded_bitcode => section(".llvmbc", @build(file, :bitcode))
    :mini_debug_info => section(".gnu_debugdata", @build(file, :xz))
  }
}

fn Builder.gzip(edit self, file: Str, contents: [u8], fields: GzipFields) -> List<u8> {
  texts = [fields.has_extra, fields.has_name, fields.has_comment].map(has => if has {
    @plain(file).replace("\0", "")
  } else {
    []
  })

  gzip_of(contents, texts[0], texts[1], texts[2])
}

fn Builder.script(edit self, file: Str) -> List<u8> {
  path = "/opt/script/{@planted.size}.c"
  @planted.push(Planted { path, file, is_readable: true })

  // The last word is as far into its line as a tar's mark is into a tar.
  concat(["#!sh\ncat {path}\n# hsqs BZh91AY&SY\n", "ustar \n".pad_start(264, '#')])
}

fn Builder.holder(edit self, file: Str, holder: Holder) -> List<u8> {
  match holder {
    :script => @script(file)
    :latin1_script => concat([@script(file), "# caf", [u8(0xe9)], "\n"])
    :object(kinds, form) => @build(file, :object(kinds, form))
    :program(form, is_table_last, zeros) => {
      binary = elf_of([section(".rodata", "\nhsqs\0")], form)
      segment = concat(["hsqs\0", @plain(file), "\0"])
      form.with_segment(binary, segment, is_table_last) + List.filled(zeros, u8(0))
    }
  }
}

table lead_bytes(lead: Lead) -> [u8] {
  :nothing        => ""
  :jmod_mark      => "JM\u{1}\0"
  :split_mark     => "PK\u{7}\u{8}"
  :one_piece_mark => "PK00"
  :blank_line     => "\n"
  :batch          => "@echo off\r\nrem PK\u{3}\u{4}\r\njava -jar \"%~f0\" %*\r\n"
  :latin1_batch   => ['r', 'e', 'm', ' ', 0xe9, '\n']
}

fn Builder.damaged_zip(edit self, file: Str, lead: Lead, damage: Damage) -> List<u8> {
  whole = concat([lead_bytes(lead), zip_of(@encoded(file), 8)])
  match damage {
    :cut(size) => copy whole[..whole.size - size]
    :added(byte) => whole + [byte]
  }
}

fn Builder.spelled_zip_mark(edit self, file: Str, spelling: Spelling) -> List<u8> {
  header = concat([zip_member(""), "\0"])
  match spelling {
    :in_text => concat(["notes\nPK\u{3}\u{4} marks a zip\n", @script(file)])
    :inside_a_line => concat(["notes\non ", header, @plain(file)])
    :after_binary_lines => concat(["\0notes\n", header, @plain(file)])
    :after_another_mark => concat(["JM\u{2}\0", header, @plain(file)])
    :after_a_later_mark => concat(["notes\nJM\u{1}\0", header, @plain(file)])
  }
}

// An output that isn't in a payload's format is compressed, so that it is.
fn Builder.payload(edit self, file: Str, output: Output) -> List<u8> {
  bytes = @build(file, output)
  is_format = match output {
    :text | :text_like_tar | :script_with_marks | :holder_alone(_) | :installer(_, _) => false
    :spelled_zip_mark(_) => false
    :damaged_zip(lead, _) | :damaged_and_whole_zips(lead, _, _) => not lead_bytes(lead).has('\n')
    else => true
  }

  if is_format { bytes } else { gzip_of(bytes) }
}

fn Builder.build(edit self, file: Str, output: Output) -> List<u8> {
  match output {
    :text => @plain(file)
    :text_like_tar => concat(["mustard".pad_start(263), "\0", @plain(file)])
    :xz => concat([[u8(0xfd)], "7zXZ\0", @encoded(file)])
    :bitcode => concat(["BC", [u8(0xc0), 0xde], @encoded(file)])
    :wrapped_bitcode => concat([u32(0x0b17c0de).le_bytes(), [u8(0); 16], @build(file, :bitcode)])
    :object(kinds, form) => elf_of(kinds.map(kind => @section(file, kind, form)), form)
    :gzip(inner, fields) => @gzip(file, @build(file, inner), fields)
    :joined_gzips(inner, first, second) => {
      contents = @build(file, inner)
      half = contents.size / 2
      @gzip(file, contents[..half], first) + @gzip(file, contents[half..], second)
    }
    :zip(inner) => zip_of(@build("{file}(a.o)", inner), 0)
    :zip_after(lead, inner) => concat([lead_bytes(lead), @build(file, :zip(inner))])
    :damaged_zip(lead, damage) => @damaged_zip(file, lead, damage)
    :damaged_and_whole_zips(lead, size, inner) => {
      @damaged_zip(file, lead, :cut(size)) + @build(file, :zip(inner))
    }
    :spelled_zip_mark(spelling) => @spelled_zip_mark(file, spelling)
    :joined_zips(inner) => zip_of(@encoded(file), 8) + @build(file, :zip(inner))
    :zip_with_unlisted_member(inner) => {
      unlisted = zip_member(@encoded(file))
      zip_of(@build("{file}(a.o)", inner), 0, after: unlisted)
    }
    :ar(a, b) => {
      first = ar_member("a/", @build("{file}(a)", a))
      concat(["!<arch>\n", first, ar_member("b/", @build("{file}(b)", b))])
    }
    :tar(a, b) => {
      first = tar_member("a", "0", @build("{file}(a)", a))
      concat([first, tar_member("b", "0", @build("{file}(b)", b)), tar_end])
    }
    :v7_tar(inner) => concat([v7_tar_member("a", @build("{file}(a)", inner)), tar_end])
    :script_with_marks => concat([@script(file), "hsqs\nBZh91AY&SY\n!<arch>\ncafé\n"])
    :holder_alone(holder) => @holder(file, holder)
    :installer(holder, inner) => {
      (start, payload) = (@holder(file, holder), @payload(file, inner))

      // A script that's all text has no payload, and an ar of scripts can be all text.
      is_text = (start + payload).utf8() is some(text) and not text.has('\0')
      start + if is_text { gzip_of(payload) } else { payload }
    }
  }
}

fn expect_honest_search(output: Output, is_bare: Bool) {
  var builder = Builder { is_bare }, findings = Findings.new([]), missed = Set<Text>()
  findings.search("out", builder.build("out", output))
  for Planted { path, file, is_readable } in builder.planted {
    if is_readable {
      expect findings.counts.get(path) == Map.of_pairs([(file, 1)])
    }

    if not findings.counts.has(path) { missed.add(file) }
  }

  expect Set.of(findings.gaps.map(gap => gap.file)) == missed
}

test "a file is reported exactly when a path in it was missed" (output: Output, is_bare: Bool) {
  expect_honest_search(output, is_bare)
}

test "that holds for a script that spells a format's mark at any offset" {
  mark = each("ustar ", "ustar  ", "ustar\n", "hsqs", "BZh91AY&SY", "!<arch>")
  for offset in 5..600 {
    text = "#!sh\n".pad_end(offset, '#') + "{mark}\n"
    var findings = Findings.new([])
    findings.search("out", text)
    expect findings.gaps.is_empty()
  }
}

test "that holds for each two kinds of section, in each form of ELF" {
  form = ElfForm {
    is_64_bit: each(false, true),
    order: each(:little, :big),
    is_extended: each(false, true),
  }

  is_bare = each(false, true)
  for first in SectionKind.all {
    for second in SectionKind.all {
      expect_honest_search(:object([first, second], form), is_bare)
    }
  }
}

test "that holds for each format of payload, after each kind of holder, in an archive too" {
  form = ElfForm { is_64_bit: each(false, true), order: each(:little, :big) }
  fields = GzipFields { has_extra: false, has_name: true, has_comment: false }
  packed = Output.gzip(:text, fields)
  holders: List<Holder> = [
    :script,
    :latin1_script,
    :object([:zlib], form),
    :program(form, false, 0),
    :program(form, true, 200),
  ]
  payloads: List<Output> = [
    :xz,
    :bitcode,
    :object([:zlib, :lto_code], form),
    :gzip(:tar(packed, :text), fields),
    :zip(:installer(:script, packed)),
    :joined_zips(packed),
    :zip_with_unlisted_member(packed),
    :ar(packed, :zip(packed)),
    :ar(packed, :zip(:text)),
    :tar(packed, :xz),
    :v7_tar(packed),
  ]

  is_bare = each(false, true)
  for holder in holders {
    expect_honest_search(:holder_alone(holder), is_bare)
    for payload in payloads {
      installer = Output.installer(holder, payload)
      expect_honest_search(installer, is_bare)
      expect_honest_search(:tar(installer, :script_with_marks), is_bare)
    }
  }
}

test "that holds for a whole or a damaged zip after each lead, and for each spelling of its mark" {
  var outputs = Spelling.all.map(spelling => Output.spelled_zip_mark(spelling))
  for lead in Lead.all {
    outputs.push(:zip_after(lead, :text))
    outputs.push(:damaged_zip(lead, :added('\n')))
    outputs.push(:damaged_and_whole_zips(lead, 10, :text))
    for size in 1..=75 { outputs.push(:damaged_zip(lead, :cut(size))) }
  }

  is_bare = each(false, true)
  for output in outputs {
    expect_honest_search(output, is_bare)
    expect_honest_search(:zip(output), is_bare)
    expect_honest_search(:tar(output, output), is_bare)
    expect_honest_search(:installer(:script, output), is_bare)
    expect_honest_search(:installer(:object([], ElfForm {}), output), is_bare)
  }
}
