// What --rustc changes.
import server/scenarios { CommandResult, run_command, write_file }
import ../main { group_text, with_empty_disk }

with scenarios

// Writes a program that holds these paths, and runs the commands on it for rustc.
fn triage_rust(leaked: [Str], commands: Str, options: Str = "--rustc") -> CommandResult {
  write_file("rust/app", "\0{leaked.join("\0")}\0")
  run_command("rust {options}", input: commands)
}

test "--rustc prints a flag for each mapping in byte order, at done or at the end of input" {
  with_empty_disk(() => {
    result = triage_rust(
      [
        "/home/ann/app/src/main.rs",
        "/home/ann/app/src/lib.rs",
        "/home/ann/.cargo/registry/log/lib.rs",
      ],
      "map /home/ann/app .\nmap /home/ann/.cargo cargo\n{each("done\n", "")}",
    )
    expect result.exit_code == 0 and result.stderr.ends_with("These flags match 3 of 3 leaks.\n")
    expect result.stdout
      == "--remap-path-prefix=/home/ann/.cargo=cargo --remap-path-prefix=/home/ann/app=.\n"
  })
}

test "rustc gets no flag for a lookalike, unless it's mapped too" {
  with_empty_disk(() => {
    leaked = ["/home/ann/a.rs", "/home/ann/b.rs", "/home/anna/c.rs"]
    one = triage_rust(leaked, "map 1 src\n")
    expect one.exit_code == 0 and one.stdout == "--remap-path-prefix=/home/ann=src\n"
    expect one.stderr.lines().last_items(2)
      == ["/home/ann -> src  (matches 2 leaks)", "These flags match 2 of 3 leaks."]

    both = triage_rust(leaked[1..], "map /home/anna two\nmap /home/ann one\n")
    expect both.exit_code == 0
    expect both.stdout == "--remap-path-prefix=/home/ann=one --remap-path-prefix=/home/anna=two\n"
  })
}

test "each side of rustc's flag is quoted, and an empty replacement is a slash" {
  with_empty_disk(() => {
    quoted = triage_rust(
      ["/srv/my build/src/a.rs"],
      "map '/srv/my build' 'my $src'\n",
      options: "--rustc --known '/srv/my build'",
    )
    expect quoted.exit_code == 0 and quoted.stderr.contains("These flags match 1 of 1 leak.")
    expect quoted.stdout == "--remap-path-prefix='/srv/my build'='my $src'\n"

    empty = triage_rust(["/opt/sysroot/usr/lib/a.rs"], "map /opt/sysroot {each("''", "/")}\n")
    expect empty.exit_code == 0 and empty.stdout == "--remap-path-prefix=/opt/sysroot=/\n"
  })
}

test "a set with a conflict is rejected for rustc too" {
  with_empty_disk(() => {
    leaked = ["/home/ann/app/a.rs", "/srv/sdk/b.rs"]
    commands = "map /srv/sdk sdk\nmap /home/ann/app /srv\ndone\n"
    result = triage_rust(leaked, commands)
    expect result.exit_code == 1 and result.stdout == ""
    expect result.stderr.contains("The mappings are rejected.")
    expect result == triage_rust(leaked, commands, options: "")
  })
}

test "two spellings of one folder conflict for rustc alone, and no count changes" {
  with_empty_disk(() => {
    other = each("/srv/./sdk", "/srv//sdk")
    commands = "map {other} one\nmap /srv/sdk two\n"
    result = triage_rust(["/srv/sdk/a.rs"], commands)
    expect result.exit_code == 1 and result.stdout == ""
    expect result.stderr.contains("Conflict between {other} and /srv/sdk: both match /srv/sdk.\n")
    expect triage_rust(["/srv/sdk/a.rs"], commands, options: "").stdout
      == "-ffile-prefix-map={other}=one -ffile-prefix-map=/srv/sdk=two\n"

    mended = triage_rust(["/srv/sdk/a.rs"], commands + "unmap /srv/sdk\n")
    expect mended.exit_code == 0 and mended.stdout == "--remap-path-prefix={other}=one\n"
    expect mended.stderr.ends_with("These flags match 0 of 1 leak.\n")
  })
}

test "--rustc gives no warning of a second rewrite, but still tells of a gap" {
  with_empty_disk(() => {
    write_file("rust/image", "hsqs0000")
    result = triage_rust(["/build/src/a.rs"], "map /build /build/pkg\n")
    expect result.exit_code == 3 and result.stdout == "--remap-path-prefix=/build=/build/pkg\n"
    expect result.stderr.contains("rust/image wasn't fully searched")
    expect result.stderr.lines().last_items(3) == [
      "/build -> /build/pkg  (matches 1 leak)",
      "These flags match 1 of 1 leak.",
      "There may be more in what wasn't fully searched.",
    ]
  })
}

test "--rustc changes nothing with --list or --check, and the help lists it" {
  with_empty_disk(() => {
    leaked = ["/proc/self/exe", "/home/ann/app/a.rs"]
    expect triage_rust(leaked, "", options: "--rustc --check --ignore /proc") == CommandResult {
      exit_code: 1,
      stdout: group_text(1, "/home/ann/app", [(1, "rust/app")], [(1, "/home/ann/app/a.rs")]),
      stderr: "Ignored 1 leak.\n",
    }

    options = each("--list", "--check", "--check --ignore /proc --ignore /home", "--list --check")
    expect run_command("--rustc {options} rust") == run_command("{options} rust")
    expect run_command("--help").stdout.contains("--rustc")
  })
}
