// Runs the real main on a simulated machine. The tests in scenarios/, which has a file for each
// subject, share these helpers.
import server/scenarios { CommandResult, run_command, write_file }

pub fn with_files(files: [(Str, [u8])], scene: fn()) {
  scenarios.run(main, autostart: false, files: files, scene)
}

pub fn with_empty_disk(scene: fn()) { with_files([], scene) }

pub fn with_build(scene: fn()) {
  files: List<(Str, [u8])> = [
    ("out/app", "\0/home/ann/app\0/home/ann/app/main.c\0/home/ann/app/main.c\0/usr/include/a.h\0"),
    ("out/lib/util.o", "\0/home/ann/app/lib/util.c\0/tmp/build-7/gen.c\0/tmp/build-7/gen.h\0"),
    ("out/notes", "nothing here"),
  ]
  with_files(files, scene)
}

// Returns what's printed for a group. Each file and path comes with its count, and only `show` and
// --check give the paths.
pub fn group_text(number: Int, prefix: Str, files: [(Int, Str)], paths: [(Int, Str)] = []) -> Text {
  leaks = files.sum(((count, _)) => count).with_noun("leak")
  heading = "  {number}. {prefix}  ({leaks} in {files.size.with_noun("file")})\n"
  heading + rows(files) + if paths.is_empty() { "" } else { "     Paths:\n" + rows(paths) }
}

fn rows(counted: [(Int, Str)]) -> Text {
  counted.map(((count, name)) => "          {count}  {name}\n").join("")
}

// The groups of `with_build`. They're spelled out, so that the layout doesn't rest on `group_text`.
pub const all_groups = """
    1. /home/ann/app  (4 leaks in 2 files)
            3  out/app
            1  out/lib/util.o
    2. /tmp/build-7  (2 leaks in 1 file)
            2  out/lib/util.o
    3. /usr/include  (1 leak in 1 file)
            1  out/app

  """

// Runs these commands on the build, and leaves out the list that every session begins with.
pub fn triage(commands: [Str]) -> CommandResult {
  result = run_command("out", input: commands.join("\n"))
  replies = result.stderr.strip_prefix(all_groups) else panic("the groups aren't listed first")
  CommandResult { ..result, stderr: replies }
}

// Returns the number and the prefix of each group that these commands list.
pub fn listed(commands: [Str]) -> List<Text> {
  triage(commands).stderr.lines().filter_map(line => {
    (heading, some(_)) = line.cut_text("  (") else return none
    "{heading.trim()}"
  })
}

pub const installer_script = "#!/bin/sh\ntail -n +4 \"$0\" | tar x\nexit 0\n"

test "a wrong command line exits with 2" with scenarios {
  with_build(() => {
    expect run_command("--list out gone")
      == CommandResult { exit_code: 2, stderr: "pathtriage: \"gone\": no such file or folder\n" }
    expect run_command(each("", "out --depth 0", "out --known src")).exit_code == 2
  })
}

test "--list leaves out the leaks that are ignored, and counts them" with scenarios {
  with_build(() => {
    write_file(
      "app",
      "/home/ann/app/a.c\n/home/ann/app/b.c\n/usr/include/stdio.h\n/usr/includes/x.h\n",
    )
    expect run_command("--list --ignore /usr/include/ app") == CommandResult {
      stdout: group_text(1, "/home/ann/app", [(2, "app")])
        + group_text(2, "/usr/includes", [(1, "app")]),
      stderr: "Ignored 1 leak.\n",
    }

    expect run_command("--list --ignore /home --ignore /usr --ignore /home/ann app")
      == CommandResult { stderr: "Ignored 4 leaks.\n" }
    expect run_command("--list --ignore /opt out") == CommandResult { stdout: all_groups }
  })
}

test "an ignored prefix is checked as a mapped one is" with scenarios {
  with_build(() => {
    expect run_command("--list out --ignore {each("usr", "/", "1", "/a=b")}") == CommandResult {
      exit_code: 2,
      stderr: "pathtriage: --ignore: has to be an absolute folder with no = (see --help)\n",
    }
  })
}

test "ignoring a prefix doesn't make it known" with scenarios {
  with_empty_disk(() => {
    write_file("joined", "text/srv/ci/a.rs")
    expect run_command("--list --ignore /srv/ci joined") == CommandResult {}
  })
}

test "a folder that's known from the environment isn't ignored with what it's in" with scenarios {
  with_build(() => {
    setting = each("HOME", "TMPDIR", "PWD")
    expect run_command("{setting}=/home/ann --list --ignore /home --ignore /usr out/app")
      == CommandResult {
        stdout: group_text(1, "/home/ann/app", [(3, "out/app")]),
        stderr: "Ignored 1 leak.\n",
      }
  })
}

test "each listing in a session ends with how many leaks are ignored" with scenarios {
  with_build(() => {
    left = group_text(1, "/usr/include", [(1, "out/app")]) + "Ignored 6 leaks.\n"
    (command, reply) = each(
      ("list", left),
      ("filter usr", left),
      ("depth 3", left),
      ("filter ann", "No group matches ann.\nIgnored 6 leaks.\n"),
      ("map /tmp x", "/tmp -> x  (matches 0 leaks)\n"),
    )
    expect run_command("--ignore /home --ignore /tmp out", input: "{command}\nquit")
      == CommandResult { stderr: left + reply }
  })
}

test "a session says whether all the leaks are ignored, or there were none" with scenarios {
  with_build(() => {
    expect run_command("--ignore /home --ignore /tmp --ignore /usr out", input: "quit").stderr
      == "No leaks are left.\nIgnored 7 leaks.\n"
    expect run_command("--ignore /usr out/notes", input: "quit").stderr
      == "No absolute paths were found.\n"
  })
}

test "an ignored path still gets a lookalike's flag, and a warning" with scenarios {
  with_empty_disk(() => {
    write_file("app", "/srv/app/a.c\n/srv/app/b.c\n/srv/app-data/x.h\n")
    lookalike = run_command("--ignore /srv/app-data app", input: "map 1 .\ndone\n")
    expect lookalike.exit_code == 0 and lookalike.stderr.ends_with("match 2 of 2 leaks.\n")
    expect lookalike.stdout
      == "-ffile-prefix-map=/srv/app=. -ffile-prefix-map=/srv/app-data=/srv/app-data\n"

    twice = run_command("--ignore /srv/app app", input: "map /srv/app /srv/app/x\n")
    expect twice.stderr.lines().last_items(2) == [
      "Warning: GCC may rewrite /srv/app/a.c twice, to /srv/app/x/x/a.c.",
      "These flags match 0 of 1 leak.",
    ]
  })
}

test "the prefixes in files add up, with each other and with --ignore" with scenarios {
  with_build(() => {
    write_file("allow.txt", "# The system's own\n\n  /usr/include/ \r\n/proc")
    write_file("more.txt", "/tmp/build-7\n/proc\n")
    expect run_command("--list --ignore-from allow.txt out").stderr == "Ignored 1 leak.\n"
    expect run_command("--list --ignore-from allow.txt --ignore /home --ignore-from more.txt out")
      == CommandResult { stderr: "Ignored 7 leaks.\n" }
  })
}

test "a wrong line or an unreadable file of prefixes exits with 2 before any search"
    with scenarios {
  with_build(() => {
    write_file("allow.txt", "# harmless\n/proc\nusr/include\n")
    write_file("out/a.bz2", "BZh91AY&SY")
    (file, message) = each(
      ("allow.txt", "allow.txt:3: expected an absolute folder with no = or control character"),
      ("gone.txt", "\"gone.txt\": no such file or folder"),
    )
    expect run_command("--ignore-from {file} {each("out", "--list out", "--check out", "gone")}")
      == CommandResult { exit_code: 2, stderr: "pathtriage: {message}\n" }
  })
}

fn with_noisy_build(scene: fn()) {
  app = "/usr/include/stdio.h\n".repeat(4)
    + "/proc/self/exe\n".repeat(3)
    + "/home/ann/app/a.c\n/home/ann/app/b.c\n/opt/sdk/api.h\n"
  files: List<(Str, [u8])> = [("out/app", app)]
  with_files(files, scene)
}

test "ignore takes the numbers from before the command, and then renumbers" with scenarios {
  with_noisy_build(() => {
    result = run_command("out", input: "ignore 1 2\nmap 1 .\ndone\n")
    expect result.exit_code == 0 and result.stdout == "-ffile-prefix-map=/home/ann/app=.\n"
    expect result.stderr.ends_with(
      group_text(1, "/home/ann/app", [(2, "out/app")])
        + group_text(2, "/opt/sdk", [(1, "out/app")])
        + "Ignored 7 leaks.\n"
        + "/home/ann/app -> .  (matches 2 leaks)\n"
        + "These flags match 2 of 3 leaks.\n"
    )
  })
}

test "an ignore with a wrong group changes nothing, and unignore drops an option's prefix"
    with scenarios {
  with_noisy_build(() => {
    result = run_command("--ignore /usr out", input: "ignore 1 9\nunignore /usr\nmap 3 .\ndone\n")
    expect result.exit_code == 2 and result.stdout == "-ffile-prefix-map=/home/ann/app=.\n"
    expect result.stderr.contains("Ignored 4 leaks.\nError: there's no group 9.\n  1. /usr/include")
    expect result.stderr.ends_with("These flags match 2 of 10 leaks.\n")
  })
}

test "unignore is refused unless just that prefix is ignored" with scenarios {
  with_build(() => {
    prefix = each("/usr/include/a.h", "/usr", "/tmp")
    result =
      triage(["ignore 3 /tmp /tmp", "unignore /tmp/", "unignore {prefix}", "ignores", "quit"])
    expect result.exit_code == 2
    expect result.stderr.ends_with("Error: {prefix} isn't ignored.\n/usr/include\n")
  })
}

test "ignore and unignore keep the depth, the filter and the mappings" with scenarios {
  with_build(() => {
    expect listed(["depth 4", "filter lib", "ignore 2", "unignore /tmp/build-7"]).last_items(3)
      == ["3. /home/ann/app/lib", "2. /home/ann/app/lib", "3. /home/ann/app/lib"]
    expect triage(["map 3 x", "ignore 3", each("", "unignore /usr/include")]).stdout
      == "-ffile-prefix-map=/usr/include=x\n"
  })
}

test "ignores shows each prefix once and in byte order, as a file can hold them" with scenarios {
  with_build(() => {
    expect triage(["ignores", "quit"]).stderr == "Nothing is ignored.\n"

    shown = "/Z\n/a b\n/a/b\n/tmp/build-7\n/usr/include\n"
    expect triage(["ignore 3 /a/b '/a b' 2", "ignore /Z /usr/include/", "ignores", "quit"]).stderr
      .ends_with("Ignored 3 leaks.\n{shown}")
    write_file("allow.txt", shown)
    expect run_command("--ignore-from allow.txt out", input: "ignores\nquit").stderr
      .ends_with("Ignored 3 leaks.\n{shown}")
  })
}

test "--check succeeds if every leak is ignored, and reads no commands" with scenarios {
  with_build(() => {
    write_file("new/app", "./src/a.c\n/usr/include/stdio.h\n/usr/include/stdio.h\n/proc/self/exe\n")
    write_file("new/run", "/dev/null\n")
    write_file("allow.txt", "# The system's own\n\n  /usr/include/ \r\n/proc")
    expect run_command("--check --ignore-from allow.txt --ignore /dev new", input: each("", "mop"))
      == CommandResult { stderr: "Ignored 4 leaks.\n" }
    expect run_command("--check out/notes") == CommandResult {}
  })
}

const disk_warning = "pathtriage: new/disk wasn't fully searched: SquashFS can't be unpacked\n"

test "--check shows each group that's left, and exits with 1 even if there's a gap" with scenarios {
  with_empty_disk(() => {
    write_file("new/disk", "hsqs0000")
    write_file(
      "new/app",
      """
        /usr/src/app/a.c
        /usr/src/app/a.c
        /usr/src/apple/z.c
        /usr/src/app/vendor/v.c
        /usr/lib/debug/usr/src/app/a.dbg
        /usr/include/stdio.h
        """,
    )
    options = "--known /usr/src/app --ignore /usr --ignore /usr/src/app/vendor"
    sources = [(2, "/usr/src/app/a.c"), (1, "/usr/src/apple/z.c")]
    debug = "/usr/lib/debug/usr/src/app"
    expect run_command("--check {options} new") == CommandResult {
      exit_code: 1,
      stdout: group_text(1, "/usr/src", [(3, "new/app")], sources)
        + group_text(2, debug, [(1, "new/app")], [(1, "{debug}/a.dbg")]),
      stderr: disk_warning + "Ignored 2 leaks.\n",
    }
  })
}

test "--check exits with 3 if no leak is left, but something wasn't searched" with scenarios {
  with_empty_disk(() => {
    write_file("new/app", "/srv/sdk/api.h\n")
    write_file("new/disk", "hsqs0000")
    expect run_command("--check --known /srv/sdk --ignore /srv/sdk new")
      == CommandResult { exit_code: 3, stderr: disk_warning + "Ignored 1 leak.\n" }
  })
}

test "--check gives the groups as show does, at any depth" with scenarios {
  with_build(() => {
    (depth, count) = each((2, 3), (4, 4))
    checked = run_command("--check --depth {depth} out")
    expect checked.exit_code == 1 and checked.stderr == ""
    shows = List.filled_by(count, index => "show {index + 1}\n").join("")
    expect run_command("--depth {depth} out", input: shows + "quit").stderr
      == run_command("--depth {depth} --list out").stdout + checked.stdout
  })
}

test "--check can't be given with --list" with scenarios {
  with_build(() => {
    expect run_command("--check --list out") == CommandResult {
      exit_code: 2,
      stderr: "pathtriage: --check can't be given with --list (see --help)\n",
    }
  })
}

// Writes a program that holds these paths, and runs the commands on it for rustc.
fn triage_rust(leaked: [Str], commands: Str, options: Str = "--rustc") -> CommandResult {
  write_file("rust/app", "\0{leaked.join("\0")}\0")
  run_command("rust {options}", input: commands)
}

test "--rustc prints a flag for each mapping in byte order, at done or at the end of input"
    with scenarios {
  with_empty_disk(() => {
    result = triage_rust(
      [
        "/home/ann/app/src/main.rs",
        "/home/ann/app/src/lib.rs",
        "/home/ann/.cargo/registry/log/lib.rs",
      ],
      "map /home/ann/app .\nmap /home/ann/.cargo cargo\n{each("done\n", "")}",
    )
    expect result.exit_code == 0 and result.stderr.ends_with("These flags match 3 of 3 leaks.\n")
    expect result.stdout
      == "--remap-path-prefix=/home/ann/.cargo=cargo --remap-path-prefix=/home/ann/app=.\n"
  })
}

test "rustc gets no flag for a lookalike, unless it's mapped too" with scenarios {
  with_empty_disk(() => {
    leaked = ["/home/ann/a.rs", "/home/ann/b.rs", "/home/anna/c.rs"]
    one = triage_rust(leaked, "map 1 src\n")
    expect one.exit_code == 0 and one.stdout == "--remap-path-prefix=/home/ann=src\n"
    expect one.stderr.lines().last_items(2)
      == ["/home/ann -> src  (matches 2 leaks)", "These flags match 2 of 3 leaks."]

    both = triage_rust(leaked[1..], "map /home/anna two\nmap /home/ann one\n")
    expect both.exit_code == 0
    expect both.stdout == "--remap-path-prefix=/home/ann=one --remap-path-prefix=/home/anna=two\n"
  })
}

test "a set with a conflict is rejected for rustc too" with scenarios {
  with_empty_disk(() => {
    leaked = ["/home/ann/app/a.rs", "/srv/sdk/b.rs"]
    commands = "map /srv/sdk sdk\nmap /home/ann/app /srv\ndone\n"
    result = triage_rust(leaked, commands)
    expect result.exit_code == 1 and result.stdout == ""
    expect result.stderr.contains("The mappings are rejected.")
    expect result == triage_rust(leaked, commands, options: "")
  })
}

test "two spellings of one folder conflict for rustc alone, and no count changes" with scenarios {
  with_empty_disk(() => {
    other = each("/srv/./sdk", "/srv//sdk")
    commands = "map {other} one\nmap /srv/sdk two\n"
    result = triage_rust(["/srv/sdk/a.rs"], commands)
    expect result.exit_code == 1 and result.stdout == ""
    expect result.stderr.contains("Conflict between {other} and /srv/sdk: both match /srv/sdk.\n")
    expect triage_rust(["/srv/sdk/a.rs"], commands, options: "").stdout
      == "-ffile-prefix-map={other}=one -ffile-prefix-map=/srv/sdk=two\n"

    mended = triage_rust(["/srv/sdk/a.rs"], commands + "unmap /srv/sdk\n")
    expect mended.exit_code == 0 and mended.stdout == "--remap-path-prefix={other}=one\n"
    expect mended.stderr.ends_with("These flags match 0 of 1 leak.\n")
  })
}

test "each side of rustc's flag is quoted, and an empty replacement is a slash" with scenarios {
  with_empty_disk(() => {
    quoted = triage_rust(
      ["/srv/my build/src/a.rs"],
      "map '/srv/my build' 'my $src'\n",
      options: "--rustc --known '/srv/my build'",
    )
    expect quoted.exit_code == 0 and quoted.stderr.contains("These flags match 1 of 1 leak.")
    expect quoted.stdout == "--remap-path-prefix='/srv/my build'='my $src'\n"

    empty = triage_rust(["/opt/sysroot/usr/lib/a.rs"], "map /opt/sysroot {each("''", "/")}\n")
    expect empty.exit_code == 0 and empty.stdout == "--remap-path-prefix=/opt/sysroot=/\n"
  })
}

test "--rustc gives no warning of a second rewrite, but still tells of a gap" with scenarios {
  with_empty_disk(() => {
    write_file("rust/image", "hsqs0000")
    result = triage_rust(["/build/src/a.rs"], "map /build /build/pkg\n")
    expect result.exit_code == 3 and result.stdout == "--remap-path-prefix=/build=/build/pkg\n"
    expect result.stderr.contains("rust/image wasn't fully searched")
    expect result.stderr.lines().last_items(3) == [
      "/build -> /build/pkg  (matches 1 leak)",
      "These flags match 1 of 1 leak.",
      "There may be more in what wasn't fully searched.",
    ]
  })
}

test "--rustc changes nothing with --list or --check, and the help lists it" with scenarios {
  with_empty_disk(() => {
    leaked = ["/proc/self/exe", "/home/ann/app/a.rs"]
    expect triage_rust(leaked, "", options: "--rustc --check --ignore /proc") == CommandResult {
      exit_code: 1,
      stdout: group_text(1, "/home/ann/app", [(1, "rust/app")], [(1, "/home/ann/app/a.rs")]),
      stderr: "Ignored 1 leak.\n",
    }

    options = each("--list", "--check", "--check --ignore /proc --ignore /home", "--list --check")
    expect run_command("--rustc {options} rust") == run_command("{options} rust")
    expect run_command("--help").stdout.contains("--rustc")
  })
}

test "such a leak isn't ignored with what it's in, but can be by its own name" with scenarios {
  with_empty_disk(() => {
    (alone, inner) = ("/usr/src/appN", "/usr/share/data/usr/src/appassets")
    write_file("app", "\0{alone}\0{inner}\0/usr/src/apple/z.c\0/usr/include/stdio.h\0")
    expect run_command("--check --known /usr/src/app --ignore /usr --ignore /usr/src/apple app")
      == CommandResult {
        exit_code: 1,
        stdout: group_text(1, inner, [(1, "app")], [(1, inner)])
          + group_text(2, alone, [(1, "app")], [(1, alone)]),
        stderr: "Ignored 2 leaks.\n",
      }
  })
}

test "a known prefix further into a path is kept whole, unless it has a space" with scenarios {
  with_empty_disk(() => {
    folder = each("/usr/src/app(1)", "/usr/src/app.", "/srv/ann.lee/tmp/app")
    path = "/usr/lib/debug{folder}"
    write_file("app", "\0{path}\0")
    expect run_command("--check --known '{folder}' --ignore /usr --ignore /tmp app").stdout
      .ends_with("Paths:\n          1  {path}\n")

    write_file("app", "\0/usr/lib/debug/usr/src/my app/a.dbg\0")
    expect run_command("--check --known '/usr/src/my app' --ignore /usr app")
      == CommandResult { stderr: "Ignored 1 leak.\n" }
  })
}
