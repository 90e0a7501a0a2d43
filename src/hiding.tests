// Draws outputs with a different path planted in each piece of their data, stored as real tools
// store it. The files that are reported have to be just those in which a path was missed.
import gzip
import ./findings { Findings }
import ./samples {
  ElfForm, Section, ar_member, elf_of, gzip_of, section, tar_end, tar_member, v7_tar_member,
  zip_member, zip_of,
}

type SectionKind =
  | data_with_names  // As in a linker.
  | data_like_zlib
  | lto_debug  // GCC's -flto -g writes this in the usual way.
  | lookalike_name
  | zlib
  | old_zlib
  | zstd
  | lto_code
  | lto_declarations
  | lto_offload
  | clang_lto
  | embedded_bitcode
  | mini_debug_info

data GzipFields { has_extra: Bool, has_name: Bool, has_comment: Bool }

type Output =
  | text
  | text_like_tar
  | xz
  | bitcode
  | wrapped_bitcode  // As for Apple's systems.
  | object(List<SectionKind>, ElfForm)
  | gzip(Output, GzipFields)
  | joined_gzips(Output, GzipFields, GzipFields)  // Each has half of the data.
  | zip(Output)
  | joined_zips(Output)
  | zip_with_unlisted_member(Output)
  | ar(Output, Output)
  | tar(Output, Output)
  | v7_tar(Output)

data Planted { path: Text, file: Text, is_readable: Bool }

// A bare path is the hardest to find. It's a lone folder, with no zero byte to mark either end.
type Builder { is_bare: Bool, planted: List<Planted> = [] }

fn Builder.plant(edit self, file: Str, is_readable: Bool) -> List<u8> {
  path = if @is_bare { "/app{@planted.size}" } else { "/opt/app/{@planted.size}.c" }
  @planted.push(Planted { path, file, is_readable })
  if @is_bare { copy path.bytes } else { concat(["\0", path, "\0"]) }
}

fn Builder.plain(edit self, file: Str) -> List<u8> { @plant(file, true) }

// This stands for any encoding that the program has no decoder for.
fn Builder.encoded(edit self, file: Str) -> List<u8> { @plant(file, false).map(byte => ~byte) }

fn Builder.section(edit self, file: Str, kind: SectionKind, form: ElfForm) -> Section {
  match kind {
    :data_with_names => section(".rodata", concat(["\0.gnu.lto_.decls\0", @plain(file)]))
    :data_like_zlib => Section {
      name: ".rodata",
      contents: concat(["ZLIB\0", @plain(file)]),
      flags: 2,
    }
    :lto_debug => section(".gnu.debuglto_.debug_str", @plain(file))
    :lookalike_name => section(".text.gnu.lto_", @plain(file))
    :zlib => form.compressed_section(1, gzip.compress(@plain(file), format: :zlib))
    :old_zlib => {
      section(".zdebug_str", concat([
        "ZLIB",
        [u8(0); 8],
        gzip.compress(@plain(file), format: :zlib),
      ]))
    }
    :zstd => form.compressed_section(2, @encoded(file))
    :lto_code => section(".gnu.lto_main.0.1f", @encoded(file))
    :lto_declarations => section(".gnu.lto_.decls.1f", @encoded(file))
    :lto_offload => section(".gnu.offload_lto_.decls.1f", @encoded(file))
    :clang_lto => section(".llvm.lto", @build(file, :bitcode))
    :embedded_bitcode => section(".llvmbc", @build(file, :bitcode))
    :mini_debug_info => section(".gnu_debugdata", @build(file, :xz))
  }
}

fn Builder.gzip(edit self, file: Str, contents: [u8], fields: GzipFields) -> List<u8> {
  texts = [fields.has_extra, fields.has_name, fields.has_comment].map(has => if has {
    @plain(file).replace("\0", "")
  } else {
    []
  })

  gzip_of(contents, texts[0], texts[1], texts[2])
}

fn Builder.build(edit self, file: Str, output: Output) -> List<u8> {
  match output {
    :text => @plain(file)
    :text_like_tar => concat(["mustard".pad_start(263), "\0", @plain(file)])
    :xz => concat([[u8(0xfd)], "7zXZ\0", @encoded(file)])
    :bitcode => concat(["BC", [u8(0xc0), 0xde], @encoded(file)])
    :wrapped_bitcode => concat([u32(0x0b17c0de).le_bytes(), [u8(0); 16], @build(file, :bitcode)])
    :object(kinds, form) => elf_of(kinds.map(kind => @section(file, kind, form)), form)
    :gzip(inner, fields) => @gzip(file, @build(file, inner), fields)
    :joined_gzips(inner, first, second) => {
      contents = @build(file, inner)
      half = contents.size / 2
      @gzip(file, contents[..half], first) + @gzip(file, contents[half..], second)
    }
    :zip(inner) => zip_of(@build("{file}(a.o)", inner), 0)
    :joined_zips(inner) => zip_of(@encoded(file), 8) + @build(file, :zip(inner))
    :zip_with_unlisted_member(inner) => {
      unlisted = zip_member(@encoded(file))
      zip_of(@build("{file}(a.o)", inner), 0, after: unlisted)
    }
    :ar(a, b) => {
      first = ar_member("a/", @build("{file}(a)", a))
      concat(["!<arch>\n", first, ar_member("b/", @build("{file}(b)", b))])
    }
    :tar(a, b) => {
      first = tar_member("a", "0", @build("{file}(a)", a))
      concat([first, tar_member("b", "0", @build("{file}(b)", b)), tar_end])
    }
    :v7_tar(inner) => concat([v7_tar_member("a", @build("{file}(a)", inner)), tar_end])
  }
}

fn expect_honest_search(output: Output, is_bare: Bool) {
  var builder = Builder { is_bare }, findings = Findings.new([]), missed = Set<Text>()
  findings.search("out", builder.build("out", output))
  for Planted { path, file, is_readable } in builder.planted {
    if is_readable {
      expect findings.counts.get(path) == Map.of_pairs([(file, 1)])
    }

    if not findings.counts.has(path) { missed.add(file) }
  }

  expect Set.of(findings.gaps.map(gap => gap.file)) == missed
}

test "a file is reported exactly when a path in it was missed" (output: Output, is_bare: Bool) {
  expect_honest_search(output, is_bare)
}

test "that holds for each two kinds of section, in each form of ELF" {
  form = ElfForm {
    is_64_bit: each(false, true),
    order: each(:little, :big),
    is_extended: each(false, true),
  }

  is_bare = each(false, true)
  for first in SectionKind.all {
    for second in SectionKind.all {
      expect_honest_search(:object([first, second], form), is_bare)
    }
  }
}
