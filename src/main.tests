// These tests run the real main on a simulated machine.
import server/scenarios { CommandResult, main_host, run_command, write_file }

fn with_build(scene: fn()) {
  files: List<(Str, [u8])> = [
    ("out/app", "\0/home/ann/app\0/home/ann/app/main.c\0/home/ann/app/main.c\0/usr/include/a.h\0"),
    ("out/lib/util.o", "\0/home/ann/app/lib/util.c\0/tmp/build-7/gen.c\0/tmp/build-7/gen.h\0"),
    ("out/notes", "nothing here"),
  ]
  scenarios.run(main, autostart: false, files: files, scene)
}

const all_groups = """
    1. /home/ann/app  (4 leaks in 2 files)
            3  out/app
            1  out/lib/util.o
    2. /tmp/build-7  (2 leaks in 1 file)
            2  out/lib/util.o
    3. /usr/include  (1 leak in 1 file)
            1  out/app

  """

test "each group is listed with its count and its files" with scenarios {
  with_build(() => {
    expect run_command("out") == CommandResult { stdout: all_groups }
    expect run_command("out/lib/ out/app") == CommandResult { stdout: all_groups }
    expect run_command("out/notes") == CommandResult {}
    expect run_command("--depth 1 out/notes out/lib").stdout.contains("/tmp/build-7  (2 leaks")
  })
}

test "known prefixes come from options and from the environment" with scenarios {
  with_build(() => {
    write_file("joined", "text/srv/ci/a.rs text/src/b.rs")
    expect run_command("joined").stdout == ""
    expect run_command("joined --known /src/").stdout.starts_with("  1. /src  (1 leak")
    expect run_command("{each("HOME", "TMPDIR", "PWD")}=/srv/ci joined").stdout.contains("/srv/ci")
    expect run_command("PWD=/src joined").stdout == ""
  })
}

test "a wrong command line exits with 2" with scenarios {
  with_build(() => {
    expect run_command("out gone")
      == CommandResult { exit_code: 2, stderr: "pathtriage: \"gone\": no such file or folder\n" }
    expect run_command(each("", "out --depth 0", "out --known src")).exit_code == 2
  })
}

test "what can't be read is reported, and the rest is still searched" with scenarios {
  with_build(() => {
    denied = each("out/lib", "out/lib/util.o")
    main_host().edit_disk(disk => { disk.denied = [denied] })
    result = run_command("out")
    expect result.exit_code == 3
    expect result.stderr.contains(denied) and result.stderr.contains("wasn't fully searched")
    expect result.stdout.contains("/home/ann/app  (3 leaks in 1 file)")
  })
}

test "a file's name can't act on the terminal" with scenarios {
  with_build(() => {
    write_file("out/a\u{1b}[2J\nb", "/opt/app/a.c")
    expect run_command("out").stdout.contains("1  out/a\u{fffd}[2J\u{fffd}b\n")
  })
}
