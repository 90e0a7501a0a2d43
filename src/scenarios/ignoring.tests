// Ignoring leaks, by options, files and commands.
import server/scenarios { CommandResult, run_command, write_file }
import ../main { all_groups, group_text, listed, triage, with_build, with_empty_disk, with_files }

with scenarios

fn with_noisy_build(scene: fn()) {
  app = "/usr/include/stdio.h\n".repeat(4)
    + "/proc/self/exe\n".repeat(3)
    + "/home/ann/app/a.c\n/home/ann/app/b.c\n/opt/sdk/api.h\n"
  files: List<(Str, [u8])> = [("out/app", app)]
  with_files(files, scene)
}

test "--list leaves out the leaks that are ignored, and counts them" {
  with_build(() => {
    write_file(
      "app",
      "/home/ann/app/a.c\n/home/ann/app/b.c\n/usr/include/stdio.h\n/usr/includes/x.h\n",
    )
    expect run_command("--list --ignore /usr/include/ app") == CommandResult {
      stdout: group_text(1, "/home/ann/app", [(2, "app")])
        + group_text(2, "/usr/includes", [(1, "app")]),
      stderr: "Ignored 1 leak.\n",
    }

    expect run_command("--list --ignore /home --ignore /usr --ignore /home/ann app")
      == CommandResult { stderr: "Ignored 4 leaks.\n" }
    expect run_command("--list --ignore /opt out") == CommandResult { stdout: all_groups }
  })
}

test "an ignored prefix is checked as a mapped one is" {
  with_build(() => {
    expect run_command("--list out --ignore {each("usr", "/", "1", "/a=b")}") == CommandResult {
      exit_code: 2,
      stderr: "pathtriage: --ignore: has to be an absolute folder with no = (see --help)\n",
    }
  })
}

test "ignoring a prefix doesn't make it known" {
  with_empty_disk(() => {
    write_file("joined", "text/srv/ci/a.rs")
    expect run_command("--list --ignore /srv/ci joined") == CommandResult {}
  })
}

test "the prefixes in files add up, with each other and with --ignore" {
  with_build(() => {
    write_file("allow.txt", "# The system's own\n\n  /usr/include/ \r\n/proc")
    write_file("more.txt", "/tmp/build-7\n/proc\n")
    expect run_command("--list --ignore-from allow.txt out").stderr == "Ignored 1 leak.\n"
    expect run_command("--list --ignore-from allow.txt --ignore /home --ignore-from more.txt out")
      == CommandResult { stderr: "Ignored 7 leaks.\n" }
  })
}

test "a wrong line or an unreadable file of prefixes exits with 2 before any search" {
  with_build(() => {
    write_file("allow.txt", "# harmless\n/proc\nusr/include\n")
    write_file("out/a.bz2", "BZh91AY&SY")
    (file, message) = each(
      ("allow.txt", "allow.txt:3: expected an absolute folder with no = or control character"),
      ("gone.txt", "\"gone.txt\": no such file or folder"),
    )
    expect run_command("--ignore-from {file} {each("out", "--list out", "--check out", "gone")}")
      == CommandResult { exit_code: 2, stderr: "pathtriage: {message}\n" }
  })
}

test "a folder that's known from the environment isn't ignored with what it's in" {
  with_build(() => {
    setting = each("HOME", "TMPDIR", "PWD")
    expect run_command("{setting}=/home/ann --list --ignore /home --ignore /usr out/app")
      == CommandResult {
        stdout: group_text(1, "/home/ann/app", [(3, "out/app")]),
        stderr: "Ignored 1 leak.\n",
      }
  })
}

test "a known prefix with text joined to it is ignored by its own name, not with what it's in" {
  with_empty_disk(() => {
    (alone, inner) = ("/usr/src/appN", "/usr/share/data/usr/src/appassets")
    write_file("app", "\0{alone}\0{inner}\0/usr/src/apple/z.c\0/usr/include/stdio.h\0")
    expect run_command("--check --known /usr/src/app --ignore /usr --ignore /usr/src/apple app")
      == CommandResult {
        exit_code: 1,
        stdout: group_text(1, inner, [(1, "app")], [(1, inner)])
          + group_text(2, alone, [(1, "app")], [(1, alone)]),
        stderr: "Ignored 2 leaks.\n",
      }
  })
}

test "a known prefix further into a path is kept whole, unless it has a space" {
  with_empty_disk(() => {
    folder = each("/usr/src/app(1)", "/usr/src/app.", "/srv/ann.lee/tmp/app")
    path = "/usr/lib/debug{folder}"
    write_file("app", "\0{path}\0")
    expect run_command("--check --known '{folder}' --ignore /usr --ignore /tmp app").stdout
      .ends_with("Paths:\n          1  {path}\n")

    write_file("app", "\0/usr/lib/debug/usr/src/my app/a.dbg\0")
    expect run_command("--check --known '/usr/src/my app' --ignore /usr app")
      == CommandResult { stderr: "Ignored 1 leak.\n" }
  })
}

test "a known prefix after a file's name starts a leak that isn't ignored with that file" {
  with_empty_disk(() => {
    debug = "/usr/lib/debug/usr/src/app(1)"
    write_file("app", "\0{debug}/a.dbg\0/usr/include/a.h/tmp/gen/b.c\0")
    expect run_command("--check --known '/usr/src/app(1)' --ignore /usr app") == CommandResult {
      exit_code: 1,
      stdout: group_text(1, "/tmp/gen", [(1, "app")], [(1, "/tmp/gen/b.c")])
        + group_text(2, debug, [(1, "app")], [(1, "{debug}/a.dbg")]),
      stderr: "Ignored 1 leak.\n",
    }
  })
}

test "each listing in a session ends with how many leaks are ignored" {
  with_build(() => {
    left = group_text(1, "/usr/include", [(1, "out/app")]) + "Ignored 6 leaks.\n"
    (command, reply) = each(
      ("list", left),
      ("filter usr", left),
      ("depth 3", left),
      ("filter ann", "No group matches ann.\nIgnored 6 leaks.\n"),
      ("map /tmp x", "/tmp -> x  (matches 0 leaks)\n"),
    )
    expect run_command("--ignore /home --ignore /tmp out", input: "{command}\nquit")
      == CommandResult { stderr: left + reply }
  })
}

test "a session says whether all the leaks are ignored, or there were none" {
  with_build(() => {
    expect run_command("--ignore /home --ignore /tmp --ignore /usr out", input: "quit").stderr
      == "No leaks are left.\nIgnored 7 leaks.\n"
    expect run_command("--ignore /usr out/notes", input: "quit").stderr
      == "No absolute paths were found.\n"
  })
}

test "an ignored path still gets a lookalike's flag, and a warning" {
  with_empty_disk(() => {
    write_file("app", "/srv/app/a.c\n/srv/app/b.c\n/srv/app-data/x.h\n")
    lookalike = run_command("--ignore /srv/app-data app", input: "map 1 .\ndone\n")
    expect lookalike.exit_code == 0 and lookalike.stderr.ends_with("match 2 of 2 leaks.\n")
    expect lookalike.stdout
      == "-ffile-prefix-map=/srv/app=. -ffile-prefix-map=/srv/app-data=/srv/app-data\n"

    twice = run_command("--ignore /srv/app app", input: "map /srv/app /srv/app/x\n")
    expect twice.stderr.lines().last_items(2) == [
      "Warning: GCC may rewrite /srv/app/a.c twice, to /srv/app/x/x/a.c.",
      "These flags match 0 of 1 leak.",
    ]
  })
}

test "ignore takes the numbers from before the command, and then renumbers" {
  with_noisy_build(() => {
    result = run_command("out", input: "ignore 1 2\nmap 1 .\ndone\n")
    expect result.exit_code == 0 and result.stdout == "-ffile-prefix-map=/home/ann/app=.\n"
    expect result.stderr.ends_with(
      group_text(1, "/home/ann/app", [(2, "out/app")])
        + group_text(2, "/opt/sdk", [(1, "out/app")])
        + "Ignored 7 leaks.\n"
        + "/home/ann/app -> .  (matches 2 leaks)\n"
        + "These flags match 2 of 3 leaks.\n"
    )
  })
}

test "an ignore with a wrong group changes nothing, and unignore drops an option's prefix" {
  with_noisy_build(() => {
    result = run_command("--ignore /usr out", input: "ignore 1 9\nunignore /usr\nmap 3 .\ndone\n")
    expect result.exit_code == 2 and result.stdout == "-ffile-prefix-map=/home/ann/app=.\n"
    expect result.stderr.contains("Ignored 4 leaks.\nError: there's no group 9.\n  1. /usr/include")
    expect result.stderr.ends_with("These flags match 2 of 10 leaks.\n")
  })
}

test "unignore is refused unless just that prefix is ignored" {
  with_build(() => {
    prefix = each("/usr/include/a.h", "/usr", "/tmp")
    result =
      triage(["ignore 3 /tmp /tmp", "unignore /tmp/", "unignore {prefix}", "ignores", "quit"])
    expect result.exit_code == 2
    expect result.stderr.ends_with("Error: {prefix} isn't ignored.\n/usr/include\n")
  })
}

test "ignore and unignore keep the depth, the filter and the mappings" {
  with_build(() => {
    expect listed(["depth 4", "filter lib", "ignore 2", "unignore /tmp/build-7"]).last_items(3)
      == ["3. /home/ann/app/lib", "2. /home/ann/app/lib", "3. /home/ann/app/lib"]
    expect triage(["map 3 x", "ignore 3", each("", "unignore /usr/include")]).stdout
      == "-ffile-prefix-map=/usr/include=x\n"
  })
}

test "ignores shows each prefix once and in byte order, as a file can hold them" {
  with_build(() => {
    expect triage(["ignores", "quit"]).stderr == "Nothing is ignored.\n"

    shown = "/Z\n/a b\n/a/b\n/tmp/build-7\n/usr/include\n"
    expect triage(["ignore 3 /a/b '/a b' 2", "ignore /Z /usr/include/", "ignores", "quit"]).stderr
      .ends_with("Ignored 3 leaks.\n{shown}")
    write_file("allow.txt", shown)
    expect run_command("--ignore-from allow.txt out", input: "ignores\nquit").stderr
      .ends_with("Ignored 3 leaks.\n{shown}")
  })
}
