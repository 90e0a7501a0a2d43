// What's reported as not fully searched, and how such a run ends.
import gzip
import server/scenarios { CommandResult, main_host, run_command, write_file }
import ../main { group_text, installer_script, with_build, with_empty_disk }
import ../samples { Section, ar_member, elf_of, section, zip_member, zip_of }

with scenarios

fn lto_sections() -> List<Section> {
  [section(".gnu.lto_.decls.1f", "opaque"), section(".gnu.lto_name.0.1f", "opaque")]
}

fn leaky_section() -> Section { section(".rodata", "\0/home/ann/app/a.c\0") }

fn lto_warning(file: Str) -> Text {
  "pathtriage: {file} wasn't fully searched: it holds link-time optimization data, "
    + "so search the linked result or build without -flto\n"
}

test "what can't be read is reported, and the rest is still searched" {
  with_build(() => {
    denied = each("out/lib", "out/lib/util.o")
    main_host().edit_disk(disk => { disk.denied = [denied] })
    result = run_command("--list out")
    expect result.exit_code == 3
    expect result.stderr.contains(denied) and result.stderr.contains("wasn't fully searched")
    expect result.stdout.contains("/home/ann/app  (3 leaks in 1 file)")

    mapped = run_command("out", input: "map 1 .")
    expect mapped.exit_code == 3 and mapped.stderr.contains("There may be more")
  })
}

test "however a session ends, it isn't a success if something wasn't searched" {
  with_build(() => {
    write_file("out/a.bz2", "BZh91AY&SY")
    (input, exit_code) = each(
      ("", 3),
      ("quit", 3),
      ("map 1 .\nquit", 3),
      ("map 1 .\ndone", 3),
      ("map 1 .\nmap /home .\ndone\nunmap 1", 3),
      ("map 1 .\nmap /home .\ndone\nquit", 1),
      ("mop", 2),
    )
    result = run_command("out", input: input)
    expect result.exit_code == exit_code
    expect result.stderr.starts_with("pathtriage: out/a.bz2 wasn't fully searched")
  })
}

test "an object built with -flto is named once, and its paths are still listed" {
  with_empty_disk(() => {
    write_file("a.o", elf_of(lto_sections()))
    expect run_command("--list a.o") == CommandResult { exit_code: 3, stderr: lto_warning("a.o") }
    expect run_command("a.o").exit_code == 3

    write_file("a.o", elf_of([leaky_section()] + lto_sections()))
    expect run_command("--list a.o") == CommandResult {
      exit_code: 3,
      stdout: group_text(1, "/home/ann/app", [(1, "a.o")]),
      stderr: lto_warning("a.o"),
    }
  })
}

test "in an archive, just the member that was built with -flto is named" {
  with_empty_disk(() => {
    members =
      ar_member("a.o/", elf_of(lto_sections())) + ar_member("b.o/", elf_of([leaky_section()]))
    write_file("liba.a", concat(["!<arch>\n", members]))
    expect run_command("--list liba.a") == CommandResult {
      exit_code: 3,
      stdout: group_text(1, "/home/ann/app", [(1, "liba.a(b.o)")]),
      stderr: lto_warning("\"liba.a(a.o)\""),
    }
  })
}

test "a session with an -flto object ends as it does for any other gap" {
  with_build(() => {
    write_file("out/a.o", elf_of([leaky_section()] + lto_sections()))
    mapped = run_command("out", input: "map 1 .\n")
    expect mapped.exit_code == 3 and mapped.stdout == "-ffile-prefix-map=/home/ann/app=.\n"
    expect mapped.stderr.starts_with(lto_warning("out/a.o"))
    expect mapped.stderr.ends_with("There may be more in what wasn't fully searched.\n")

    rejected = run_command("out/a.o", input: "map 1 .\nmap /home/ann x\n")
    expect rejected.exit_code == 1 and rejected.stdout == ""
    expect rejected.stderr.starts_with(lto_warning("out/a.o"))
  })
}

test "a linker, which has those sections' names among its data, isn't reported" {
  with_empty_disk(() => {
    write_file("ld", elf_of([
      section(".rodata", "\0.gnu.lto_\0.gnu.lto_.decls\0/home/ann/app/a.c\0"),
    ]))
    expect run_command("--list ld")
      == CommandResult { stdout: group_text(1, "/home/ann/app", [(1, "ld")]) }
  })
}

test "a script or a program whose payload can't be unpacked is reported" {
  with_empty_disk(() => {
    write_file("setup.sh", installer_script + "BZh91AY&SY\0\u{1}\u{2}")
    expect run_command("--list setup.sh") == CommandResult {
      exit_code: 3,
      stdout: group_text(1, "/bin/sh", [(1, "setup.sh")]),
      stderr: "pathtriage: setup.sh wasn't fully searched: bzip2 can't be unpacked\n",
    }

    write_file("app", concat([elf_of([leaky_section()]), [u8(0); 8], "hsqs\u{1}\0\0\0"]))
    expect run_command("--list app") == CommandResult {
      exit_code: 3,
      stdout: group_text(1, "/home/ann/app", [(1, "app")]),
      stderr: "pathtriage: app wasn't fully searched: SquashFS can't be unpacked\n",
    }
  })
}

test "a script or a program that only spells a format's mark isn't reported" {
  with_empty_disk(() => {
    write_file(
      "check.sh",
      "#!/bin/sh\ncat <<END\nhsqs marks SquashFS\nBZh91AY&SY marks bzip2\nEND\n",
    )
    expect run_command("--list check.sh")
      == CommandResult { stdout: group_text(1, "/bin/sh", [(1, "check.sh")]) }

    program = elf_of([section(".rodata", "/home/ann/app/run.c\0\nBZh91AY&SY\0")])
    write_file("app", concat([program, "built in /home/ann/app/out.d\n"]))
    expect run_command("--list app")
      == CommandResult { stdout: group_text(1, "/home/ann/app", [(2, "app")]) }
  })
}

test "a damaged zip is reported after a jmod's mark, a split zip's or a launcher" {
  with_empty_disk(() => {
    start = each("JM\u{1}\0", "PK\u{7}\u{8}", "@echo off\r\njava -jar \"%~f0\" %*\r\nexit\r\n")
    packed = gzip.compress("/home/ann/app/a.c\0".repeat(4), format: :raw)
    whole = concat([start, zip_of(packed, 8)])
    write_file("app", whole)
    expect run_command("--check app").stdout.contains("4  app(a.o)\n")

    write_file("app", each(copy whole[..whole.size - 10], concat([whole, "\n"])))
    expect run_command("--check app") == CommandResult {
      exit_code: 3,
      stderr: "pathtriage: app wasn't fully searched: it can't be read as zip\n",
    }
  })
}

test "a zip with a member that its directory leaves out is reported, and the rest is listed" {
  with_empty_disk(() => {
    archive = zip_of("\0/opt/app/a.c\0", 0, after: zip_member("?"))
    write_file("run.bat", concat(["@echo off\r\n", archive]))
    expect run_command("--list run.bat") == CommandResult {
      exit_code: 3,
      stdout: group_text(1, "/opt/app", [(1, "run.bat(a.o)")]),
      stderr: "pathtriage: run.bat wasn't fully searched: "
        + "a member that isn't in the zip's directory can't be unpacked\n",
    }
  })
}
