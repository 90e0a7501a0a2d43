// Mapping prefixes: GCC's flags, conflicts, warnings, and how a session ends.
import server/scenarios { CommandResult, run_command, write_file }
import ../main { triage, with_build, with_empty_disk, with_nested_build }

with scenarios

test "a set with no conflict is printed as flags, at done or at the end of input" {
  with_build(() => {
    expect triage(["map 2 /build", "map /home/ann/ .", each("", "done\nignored")])
      == CommandResult {
        stdout: "-ffile-prefix-map=/home/ann=. -ffile-prefix-map=/tmp/build-7=/build\n",
        stderr: """
          /tmp/build-7 -> /build  (matches 2 leaks)
          /home/ann -> .  (matches 4 leaks)
          These flags match 6 of 7 leaks.

          """,
      }
  })
}

test "a group is mapped by its number at the latest depth, whatever the filter" {
  with_nested_build(() => {
    result =
      run_command("out", input: "filter sdk\nmap 2 sdk\ndepth 3\nmap 4 cargo\nmap 1 .\ndone\n")
    expect result.exit_code == 0 and result.stderr.ends_with("These flags match 6 of 7 leaks.\n")
    expect result.stdout
      == "-ffile-prefix-map=/home/ann/.cargo=cargo -ffile-prefix-map=/home/ann/app=. "
        + "-ffile-prefix-map=/srv/sdk=sdk\n"
  })
}

test "no flags are printed after quit, or if nothing is mapped" {
  with_build(() => {
    expect triage(["map 1 .", "quit"]).stdout == ""
    expect triage([]) == CommandResult { stderr: "Nothing is mapped.\n" }
  })
}

test "a script with a line that's refused exits with 2" {
  with_build(() => {
    expect triage(["map 4 .", "unmap 1", "\u{1b}[2J", "quit"]) == CommandResult {
      exit_code: 2,
      stderr: """
        Error: there's no group 4.
        Error: /home/ann/app isn't mapped.
        Error: there's no command called \u{fffd}[2J; type help for a list.

        """,
    }
  })
}

test "a prefix that ends inside a name matches nothing" {
  with_build(() => {
    result = triage(["map /tmp/build ."])
    expect result.stderr.starts_with("/tmp/build -> .  (matches 0 leaks)\n/tmp/build-7 gets a flag")
  })
}

test "mapping a known prefix doesn't match a leak that has text joined to it" {
  with_empty_disk(() => {
    write_file("app", "\0/srv/ci/app/a.c\0no name/srv/ci/apple/b.c\0")
    result = run_command("--known /srv/ci/app app", input: "map /srv/ci/app .\n")
    expect result.exit_code == 0 and result.stderr.ends_with("These flags match 1 of 2 leaks.\n")
    expect result.stdout
      == "-ffile-prefix-map=/srv/ci/app=. -ffile-prefix-map=/srv/ci/apple=/srv/ci/apple\n"
  })
}

test "a set with conflicts is rejected, and each pair is named" {
  with_build(() => {
    result = triage(["map 1 /tmp", "map 2 .", "map /home ."])
    expect result.exit_code == 1 and result.stdout == ""
    expect result.stderr.lines().last_items(3) == [
      "Conflict between /home/ann/app and /tmp/build-7: /home/ann/app/build-7 becomes /tmp/build-7, which /tmp/build-7 matches.",
      "Conflict between /home/ann/app and /home: both match /home/ann/app.",
      "The mappings are rejected.",
    ]
  })
}

test "leaving after a rejection isn't a success" {
  with_build(() => {
    expect triage(["map 1 .", "map /home .", "done", "quit"]).exit_code == 1
  })
}

test "a conflict is shown at once, and can be mended after a rejection" {
  with_build(() => {
    conflict = "Conflict between /home/ann/app and /usr/include"
    expect triage(["map 1 /usr", "map 3 x", "quit"]).stderr.count(conflict) == 1
    expect triage(["map 1 /usr", "map 3 x", "maps", "quit"]).stderr.count(conflict) == 2

    changed = triage(["map 1 /usr", "map 3 x", "done", "map 1 y"])
    expect changed.stdout == "-ffile-prefix-map=/home/ann/app=y -ffile-prefix-map=/usr/include=x\n"
    dropped = triage(["map 1 /usr", "map 3 x", "done", "unmap 1"])
    expect dropped.stdout == "-ffile-prefix-map=/usr/include=x\n" and dropped.exit_code == 0
  })
}

test "a replacement that only looks like another prefix mends a conflict, and gets a flag" {
  with_nested_build(() => {
    commands = "map 1 /srv\nmap 2 sdk\ndone\nunmap 1\nmap /home/ann/app /srv/sdk-app\ndone\n"
    result = run_command("out", input: commands)
    expect result.exit_code == 0
    expect result.stderr.contains(
      "Conflict between /home/ann and /srv/sdk: /home/ann/sdk becomes /srv/sdk, which /srv/sdk matches."
    )
    expect result.stdout
      == "-ffile-prefix-map=/home/ann/app=/srv/sdk-app -ffile-prefix-map=/srv/sdk=sdk "
        + "-ffile-prefix-map=/srv/sdk-app=/srv/sdk-app\n"
  })
}

test "a mapping that would rewrite a leak twice is accepted with a warning" {
  with_empty_disk(() => {
    write_file("app", "\0/build/b.c\0/build/a.c\0")
    inside = run_command("app", input: "map /build /build/pkg\n")
    expect inside.exit_code == 0 and inside.stdout == "-ffile-prefix-map=/build=/build/pkg\n"
    expect inside.stderr.lines().last_items(2) == [
      "Warning: GCC may rewrite /build/a.c twice, to /build/pkg/pkg/a.c.",
      "These flags match 2 of 2 leaks.",
    ]

    write_file("app", "\0/srv/app/a.c\0/srv/app/app/b.c\0")
    above = run_command("app", input: "map /srv/app /srv\n")
    expect above.exit_code == 0 and above.stdout == "-ffile-prefix-map=/srv/app=/srv\n"
    expect above.stderr.contains("Warning: GCC may rewrite /srv/app/app/b.c twice, to /srv/b.c.\n")
  })
}

test "the warning follows the lines on lookalikes, and only done gives it" {
  with_build(() => {
    replies = triage(["map 3 /usr/include/x", "map /tmp/build .", "maps"]).stderr
    expect replies.count("Warning") == 1
    expect replies.lines().last_items(3) == [
      "/tmp/build-7 gets a flag that keeps it as it is, since compilers ignore folder boundaries.",
      "Warning: GCC may rewrite /usr/include/a.h twice, to /usr/include/x/x/a.h.",
      "These flags match 1 of 7 leaks.",
    ]
  })
}
