// How the groups are listed, filtered and shown.
import server/scenarios { CommandResult, run_command, write_file }
import ../main {
  all_groups, group_text, listed, triage, with_build, with_empty_disk, with_nested_build,
}
import ../samples { ar_member }

with scenarios

fn is_safe_to_show(result: CommandResult) -> Bool {
  (result.stdout + result.stderr).chars.all(char => char == '\n' or not char.is_unsafe_to_print())
}

test "each group is listed with its count and its files" {
  with_build(() => {
    expect run_command("--list out") == CommandResult { stdout: all_groups }
    expect run_command("--list out/lib/ out/app") == CommandResult { stdout: all_groups }
    expect run_command("--list out out/app") == CommandResult { stdout: all_groups }
    expect run_command("--list out/notes") == CommandResult {}
    expect run_command("--list --depth 1 out/notes out/lib").stdout
      .contains("/tmp/build-7  (2 leaks")
  })
}

test "groups can nest, and ties are in order of their prefixes or names" {
  with_nested_build(() => {
    expect run_command("--list --depth 3 out") == CommandResult {
      stdout: group_text(1, "/home/ann/app", [(2, "out/app"), (1, "out/lib/util.o")])
        + group_text(2, "/srv/sdk", [(1, "out/app"), (1, "out/lib/util.o")])
        + group_text(3, "/home/ann", [(1, "out/lib/util.o")])
        + group_text(4, "/home/ann/.cargo", [(1, "out/app")]),
    }
  })
}

test "a long list of files is cut short, except by show and --list" {
  with_build(() => {
    for n in 1..=7 { write_file("out/lib/{n}.o", "/opt/app/a.c") }
    expect run_command("out").stderr.contains("5.o\n             and 2 more, which show 1 lists\n")
    expect run_command("out", input: "show 1").stderr.contains("out/lib/7.o")
    expect run_command("--list out").stdout.contains("out/lib/7.o")
  })
}

test "show lists a group's files and paths" {
  with_build(() => {
    expect triage(["show 1", "quit"]).stderr == """
        1. /home/ann/app  (4 leaks in 2 files)
                3  out/app
                1  out/lib/util.o
           Paths:
                1  /home/ann/app
                1  /home/ann/app/lib/util.c
                2  /home/ann/app/main.c

      """
  })
}

test "a number that no group has is refused, however large" {
  with_build(() => {
    number = each(0, 4, -1, Int.min_value(), Int.max_value())
    expect triage(["{each("show", "ignore 1")} {number}", "quit"])
      == CommandResult { exit_code: 2, stderr: "Error: there's no group {number}.\n" }
  })
}

test "a filter matches a prefix loosely or a path exactly, and groups keep their numbers" {
  with_build(() => {
    expect listed(["filter tmpbld"]) == ["2. /tmp/build-7"]
    expect listed(["filter lib/util"]) == ["1. /home/ann/app"]
    expect listed(["filter in"]) == ["3. /usr/include", "1. /home/ann/app"]
    expect triage(["filter zzz", "quit"]).stderr == "No group matches zzz.\n"
    expect triage(["filter zzz", "list", "quit"]).stderr.ends_with(all_groups)
    expect triage(["filter usr", "map 3 x"]).stdout == "-ffile-prefix-map=/usr/include=x\n"
  })
}

test "depth regroups, and keeps the filter and the mappings" {
  with_build(() => {
    expect listed(["filter ann", "depth 4"])
      == ["1. /home/ann/app", "1. /home/ann/app", "3. /home/ann/app/lib"]
    expect triage(["map 3 x", "depth 4"]).stdout == "-ffile-prefix-map=/usr/include=x\n"
  })
}

test "a file's name can't act on the terminal" {
  with_empty_disk(() => {
    write_file("out/a\u{1b}[2J\nb", "/opt/app/a.c")
    expect run_command("--list out").stdout.contains("1  out/a\u{fffd}[2J\u{fffd}b\n")
  })
}

test "nor can a member's name or an output's text, in a warning or in any reply" {
  with_empty_disk(() => {
    control = each("\u{1b}[2J", "\r", "\u{9b}", "\u{202e}")
    members = ar_member("a{control}/", "/opt/app{control}/a.c /opt/apple{control}")
      + ar_member("b{control}/", "BZh91AY&SY")
    write_file("odd/lib{control}.a", concat(["!<arch>\n", members]))

    listed = run_command("--list odd")
    expect listed.stdout.contains("/opt/apple") and listed.stderr.contains("wasn't fully searched")
    expect is_safe_to_show(listed) and is_safe_to_show(run_command("--check odd"))

    mapped = run_command("odd", input: "show 1\nmap 1 .\nmaps\n")
    expect mapped.stdout == "-ffile-prefix-map=/opt/app=. -ffile-prefix-map=/opt/apple=/opt/apple\n"
    expect is_safe_to_show(mapped)
  })
}
