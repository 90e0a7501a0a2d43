// Which paths are found in an output, and which file each is put down to.
import server/scenarios { CommandResult, run_command, write_file }
import ../main { group_text, installer_script, with_empty_disk }
import ../samples { ar_member, gzip_of, tar_end, tar_member, zip_of }

with scenarios

test "a lone folder is found if it's short, or has a final slash" {
  with_empty_disk(() => {
    write_file("app", "\0/io\0/workspace/\0/workspace/.\0/w\0/w/\0in /ws/ now\0")
    expect run_command("--check app") == CommandResult {
      exit_code: 1,
      stdout: group_text(1, "/workspace", [(2, "app")], [(2, "/workspace")])
        + group_text(2, "/io", [(1, "app")], [(1, "/io")]),
    }
  })
}

test "known prefixes come from options and from the environment" {
  with_empty_disk(() => {
    write_file("joined", "text/srv/ci/a.rs text/src/b.rs")
    expect run_command("--list joined").stdout == ""
    expect run_command("--list joined --known /src/").stdout.starts_with("  1. /src  (1 leak")
    expect run_command("{each("HOME", "TMPDIR", "PWD")}=/srv/ci --list joined").stdout
      .contains("/srv/ci")
    expect run_command("PWD=/src --list joined").stdout == ""
  })
}

test "a known folder is found before a full stop" {
  with_empty_disk(() => {
    write_file(
      "log",
      "Built in /build.\nCompiling in /build...\nBuilt in /root.\nKept /build.old and ./build.\n",
    )
    expect run_command("--check --known /build log") == CommandResult {
      exit_code: 1,
      stdout: group_text(1, "/build", [(2, "log")], [(2, "/build")])
        + group_text(2, "/root", [(1, "log")], [(1, "/root")]),
    }
  })
}

test "a known prefix of two folders is found with text joined to its end" {
  with_empty_disk(() => {
    write_file(
      "app",
      "\0no name/srv/ci/appassets\0errors/srv/ci/appsrc/main.rs\0no name/builder\0no name/srv/ci/ap\0",
    )
    paths = [(1, "/srv/ci/appassets"), (1, "/srv/ci/appsrc/main.rs")]
    expect run_command("--check --known /srv/ci/app --known /build app")
      == CommandResult { exit_code: 1, stdout: group_text(1, "/srv/ci", [(2, "app")], paths) }
  })
}

test "a known prefix of two folders is found in a URL, and after ./ or ../" {
  with_empty_disk(() => {
    sources = [
      "../../home/ann/app/a.js",
      "https://example.org/help/home/ann/app/b.js",
      "./lib/home/ann/app/c.js",
      "../../home/ann/apple/d.js",
      "./src/e.js",
      "../tmp/work/f.js",
    ]
    write_file("a.map", "[\"{sources.join("\",\"")}\"]\n")
    command =
      each("--list --known /home/ann/app --known /src a.map", "PWD=/home/ann/app --list a.map")
    expect run_command(command)
      == CommandResult { stdout: group_text(1, "/home/ann", [(4, "a.map")]) }
  })
}

test "a relative path that's joined to an option isn't a leak of one known folder" {
  with_empty_disk(() => {
    write_file(
      "config",
      "cc -I./src/inc -I../tmp/gen -I/src/gen -I../../srv/ci/app/inc\n\0mark PK\u{3}\u{4}\0",
    )
    expect run_command("--list --known /src --known /srv/ci/app config") == CommandResult {
      stdout: group_text(1, "/src/gen", [(1, "config")])
        + group_text(2, "/srv/ci/app/inc", [(1, "config")]),
    }
  })
}

test "a full stop or a slash that gives a path's length doesn't hide it, as in a Java class" {
  with_empty_disk(() => {
    folder = "/home/ann/projects/app/src/app/handlers"
    (api, apis) = ("{folder}/api.py", "{folder}/apis.py")
    write_file("A.class", "\u{1}\0.{api}\u{1}\0/{apis}\u{1}\0./home/ann/short.py\u{1}")
    expect run_command("--check A.class") == CommandResult {
      exit_code: 1,
      stdout: group_text(1, folder, [(2, "A.class")], [(1, api), (1, apis)]),
    }
  })
}

test "a leak is put down to a link in a tar, or to a member by its long name" {
  with_empty_disk(() => {
    library = concat([
      "!<arch>\n",
      ar_member("//", "a_rather_long_name.o/\n"),
      ar_member("/0", "\0/opt/app/a.c\0/opt/app/b.c\0"),
    ])
    write_file("sdk.tar", concat([
      tar_member("latest", "2", "", link: "/opt/app/lib.so"),
      tar_member("pax", "x", "20 path=lib/libap.a\n"),
      tar_member("short", "0", library),
      tar_end,
    ]))
    files = [(2, "sdk.tar(lib/libap.a)(a_rather_long_name.o)"), (1, "sdk.tar(latest)")]
    expect run_command("--list sdk.tar")
      == CommandResult { stdout: group_text(1, "/opt/app", files) }
  })
}

test "a path in the second header of two joined gzip files is listed" {
  with_empty_disk(() => {
    write_file("a.gz", gzip_of("a", name: "a") + gzip_of("b", name: "/home/ann/app/b"))
    expect run_command("--list a.gz")
      == CommandResult { stdout: group_text(1, "/home/ann/app/b", [(1, "a.gz")]) }
  })
}

test "the members of an installer's payload are listed" {
  with_empty_disk(() => {
    tar = concat([tar_member("app", "0", "\0/home/ann/app/a.c\0/home/ann/app/b.c\0"), tar_end])
    write_file("setup.sh", concat([installer_script, each(tar, gzip_of(tar))]))
    expect run_command("--list setup.sh") == CommandResult {
      stdout: group_text(1, "/home/ann/app", [(2, "setup.sh(app)")])
        + group_text(2, "/bin/sh", [(1, "setup.sh")]),
    }
  })
}

test "so are those of a payload and of a zip that follows it" {
  with_empty_disk(() => {
    payload = concat(["!<arch>\n", ar_member("b.o/", "\0/opt/app/b.c\0/opt/app/c.c\0")])
    write_file("setup.sh", concat(["#!/bin/sh\nexit 0\n", payload, zip_of("\0/opt/app/a.c\0", 0)]))
    expect run_command("--list setup.sh") == CommandResult {
      stdout: group_text(1, "/opt/app", [(2, "setup.sh(b.o)"), (1, "setup.sh(a.o)")])
        + group_text(2, "/bin/sh", [(1, "setup.sh")]),
    }
  })
}
