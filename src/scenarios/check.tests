// What --check prints, and its exit codes.
import server/scenarios { CommandResult, run_command, write_file }
import ../main { group_text, with_build, with_empty_disk }

with scenarios

const disk_warning = "pathtriage: new/disk wasn't fully searched: SquashFS can't be unpacked\n"

test "--check succeeds if every leak is ignored, and reads no commands" {
  with_build(() => {
    write_file("new/app", "./src/a.c\n/usr/include/stdio.h\n/usr/include/stdio.h\n/proc/self/exe\n")
    write_file("new/run", "/dev/null\n")
    write_file("allow.txt", "# The system's own\n\n  /usr/include/ \r\n/proc")
    expect run_command("--check --ignore-from allow.txt --ignore /dev new", input: each("", "mop"))
      == CommandResult { stderr: "Ignored 4 leaks.\n" }
    expect run_command("--check out/notes") == CommandResult {}
  })
}

test "--check shows each group that's left, and exits with 1 even if there's a gap" {
  with_empty_disk(() => {
    write_file("new/disk", "hsqs0000")
    write_file(
      "new/app",
      """
        /usr/src/app/a.c
        /usr/src/app/a.c
        /usr/src/apple/z.c
        /usr/src/app/vendor/v.c
        /usr/lib/debug/usr/src/app/a.dbg
        /usr/include/stdio.h
        """,
    )
    options = "--known /usr/src/app --ignore /usr --ignore /usr/src/app/vendor"
    sources = [(2, "/usr/src/app/a.c"), (1, "/usr/src/apple/z.c")]
    debug = "/usr/lib/debug/usr/src/app"
    expect run_command("--check {options} new") == CommandResult {
      exit_code: 1,
      stdout: group_text(1, "/usr/src", [(3, "new/app")], sources)
        + group_text(2, debug, [(1, "new/app")], [(1, "{debug}/a.dbg")]),
      stderr: disk_warning + "Ignored 2 leaks.\n",
    }
  })
}

test "--check exits with 3 if no leak is left, but something wasn't searched" {
  with_empty_disk(() => {
    write_file("new/app", "/srv/sdk/api.h\n")
    write_file("new/disk", "hsqs0000")
    expect run_command("--check --known /srv/sdk --ignore /srv/sdk new")
      == CommandResult { exit_code: 3, stderr: disk_warning + "Ignored 1 leak.\n" }
  })
}

test "--check gives the groups as show does, at any depth" {
  with_build(() => {
    (depth, count) = each((2, 3), (4, 4))
    checked = run_command("--check --depth {depth} out")
    expect checked.exit_code == 1 and checked.stderr == ""
    shows = List.filled_by(count, index => "show {index + 1}\n").join("")
    expect run_command("--depth {depth} out", input: shows + "quit").stderr
      == run_command("--depth {depth} --list out").stdout + checked.stdout
  })
}
