// These tests run the real main on a simulated machine.
import file_details
import system
import server/scenarios { CommandResult, main_host, run_command, write_file }

const hello_digest = "2cf24dba5fb0a30e26e83b2ac5b9e29e1b161e5c1fa7425e73043362938b9824"

fn with_tool(scene: fn()) { scenarios.run(main, autostart: false, scene) }

fn lines(rows: [Str]) -> Text { rows.map(row => "{row}\n").join("") }

test "a survey has each entry's type, mode and contents, and follows no link" with scenarios {
  with_tool(() => {
    write_file("tv/bin/su", "hello")
    write_file("outside/secret", "not the tree's")
    file_details.chmod("tv/bin/su", 0o4755)
    file_details.make_symlink("/here/outside", "tv/out")
    file_details.make_symlink("/no/such file", "tv/broken")
    file_details.make_pipe("tv/events", 0o600)
    expect run_command("survey tv") == CommandResult {
      stdout: lines([
        "folder\t0755\t0\t-\t/\ttv",
        "folder\t0755\t0\t-\t/bin\ttv",
        "file\t4755\t5\t{hello_digest}\t/bin/su\ttv",
        "link\t0777\t13\t/no/such\\x20file\t/broken\ttv",
        "pipe\t0600\t0\t-\t/events\ttv",
        "link\t0777\t13\t/here/outside\t/out\ttv",
      ]),
    }
  })
}

test "a file or a folder that can't be read fails the survey" with scenarios {
  with_tool(() => {
    write_file("tv/etc/key", "hello")
    unreadable = each("etc", "etc/key")
    file_details.chmod(system.any_path("tv/{unreadable}"), 0)
    expect run_command("survey tv")
      == CommandResult { exit_code: 1, stderr: "layers: \"tv/{unreadable}\": access is denied\n" }
  })
}

test "a tree has to be a folder" with scenarios {
  with_tool(() => {
    write_file("notes", "hello")
    expect run_command("survey x")
      == CommandResult { exit_code: 1, stderr: "layers: \"x\": no such file or folder\n" }
    expect run_command("survey notes")
      == CommandResult { exit_code: 1, stderr: "layers: \"notes\": it isn't a folder\n" }
    expect run_command("survey").exit_code == 2
  })
}

test "a survey says which trees share each variant" with scenarios {
  with_tool(() => {
    for tree in ["eu/q80", "eu/q 90", "us/q80"] { write_file("{tree}/logo", "hello") }
    file_details.chmod("us/q80/logo", 0o600)
    expect run_command("survey eu/q80 us/q80 'eu/q 90/.'") == CommandResult {
      stdout: lines([
        "folder\t0755\t0\t-\t/\teu-q80 us-q80 eu-q\\x2090",
        "file\t0644\t5\t{hello_digest}\t/logo\teu-q80 eu-q\\x2090",
        "file\t0600\t5\t{hello_digest}\t/logo\tus-q80",
      ]),
    }

    expect run_command("survey eu ./eu")
      == CommandResult { exit_code: 1, stderr: "layers: two trees would both be named eu\n" }
  })
}
