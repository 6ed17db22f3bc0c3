// These tests run the real main on a simulated machine.
import file_details
import io
import sim
import system
import server/scenarios {
  CommandResult, check_all_or_nothing, check_concurrent, main_host, read_file, run_command,
  start_command, write_file,
}

const hello_digest = "2cf24dba5fb0a30e26e83b2ac5b9e29e1b161e5c1fa7425e73043362938b9824"

fn with_tool(scene: fn()) { scenarios.run(main, autostart: false, scene) }

fn lines(rows: [Str]) -> Text { rows.map(row => "{row}\n").join("") }

test "a survey has each entry's type, mode and contents, and follows no link" with scenarios {
  with_tool(() => {
    write_file("tv/bin/su", "hello")
    write_file("outside/secret", "not the tree's")
    file_details.chmod("tv/bin/su", 0o4755)
    file_details.make_symlink("/here/outside", "tv/out")
    file_details.make_symlink("/no/such file", "tv/broken")
    file_details.make_pipe("tv/events", 0o600)
    expect run_command("survey tv") == CommandResult {
      stdout: lines([
        "folder\t0755\t0\t-\t/\ttv",
        "folder\t0755\t0\t-\t/bin\ttv",
        "file\t4755\t5\t{hello_digest}\t/bin/su\ttv",
        "link\t0777\t13\t/no/such\\x20file\t/broken\ttv",
        "pipe\t0600\t0\t-\t/events\ttv",
        "link\t0777\t13\t/here/outside\t/out\ttv",
      ]),
    }
  })
}

test "a survey lists what's in a folder directly after that folder" with scenarios {
  with_tool(() => {
    write_file("a/lib.old", "hello")
    write_file("b/lib/c", "hello")
    paths =
      run_command("survey a b").stdout.lines().map(line => Text(line.split('\t').get(4) else ""))
    expect paths == ["/", "/lib", "/lib/c", "/lib.old"]
  })
}

test "a file or a folder that can't be read fails the survey" with scenarios {
  with_tool(() => {
    write_file("tv/etc/key", "hello")
    unreadable = each("etc", "etc/key")
    file_details.chmod(system.any_path("tv/{unreadable}"), 0)
    expect run_command("survey tv")
      == CommandResult { exit_code: 1, stderr: "layers: \"tv/{unreadable}\": access is denied\n" }
  })
}

test "a tree has to be a folder" with scenarios {
  with_tool(() => {
    write_file("notes", "hello")
    expect run_command("survey x")
      == CommandResult { exit_code: 1, stderr: "layers: \"x\": no such file or folder\n" }
    expect run_command("survey notes")
      == CommandResult { exit_code: 1, stderr: "layers: \"notes\": it isn't a folder\n" }
    expect run_command("survey").exit_code == 2
  })
}

test "a survey says which trees share each variant" with scenarios {
  with_tool(() => {
    for tree in ["eu/q80", "eu/q 90", "us/q80"] { write_file("{tree}/logo", "hello") }
    file_details.chmod("us/q80/logo", 0o600)
    expect run_command("survey eu/q80 us/q80 'eu/q 90/.'") == CommandResult {
      stdout: lines([
        "folder\t0755\t0\t-\t/\teu-q80 us-q80 eu-q\\x2090",
        "file\t0644\t5\t{hello_digest}\t/logo\teu-q80 eu-q\\x2090",
        "file\t0600\t5\t{hello_digest}\t/logo\tus-q80",
      ]),
    }

    expect run_command("survey eu ./eu")
      == CommandResult { exit_code: 1, stderr: "layers: two trees would both be named eu\n" }
  })
}

// The models that a survey of these trees shows, which all have the same top folder.
fn surveyed_models(trees: Str) -> List<Text> {
  outcome = run_command("survey {trees}")
  expect outcome.stderr == ""
  (outcome.stdout.lines()[0].cut_last('\t').1 else "").words().map(name => Text(name))
}

test "a folder that a path leaves by .. isn't part of a model's name" with scenarios {
  with_tool(() => {
    for tree in ["q80", "eu/q80", "us/q80"] { write_file("{tree}/logo", "hello") }
    expect surveyed_models("eu/../q80 us/q80") == ["q80", "us-q80"]
  })
}

test "a tree is told apart from one of the same name in the folder above" with scenarios {
  with_tool(() => {
    for tree in ["rootfs", "/rootfs"] { write_file("{tree}/logo", "hello") }
    expect surveyed_models("rootfs ../rootfs") == ["here-rootfs", "rootfs"]
  })
}

// Ways to write the path of a folder that's given from the root. The working folder is /here.
fn spellings(folder: Str) -> List<Text> {
  var paths: List<Text> = ["/{folder}", "../{folder}/", "eu/../../{folder}", "/{folder}/bin/.."]
  if folder.strip_prefix("here/") is some(relative) { paths += [relative, "us/../{relative}"] }
  paths
}

test "however they're spelled, different folders are named, each after its own path"
    with scenarios {
  folders: List<Text> = ["q80", "here/q80", "here/eu/q80", "here/us/q80", "here/eu-q80"]
  (first, second) = (each(0..folders.size), each(0..folders.size))
  if first >= second { return }

  with_tool(() => {
    for folder in folders { write_file("/{folder}/bin/tv", "hello") }
    others = folders.filter(folder => folder != folders[first] and folder != folders[second])
    for company in [[], others] {
      for one in spellings(folders[first]) {
        for another in spellings(folders[second]) {
          rest = company.map(folder => spellings(folder).last() else "").join(" ")
          models = surveyed_models("{one} {another} {rest}")
          for index, folder in [folders[first], folders[second]] + company {
            expect "-{folder.replace("/", "-")}".ends_with("-{models[index]}")
          }
        }
      }
    }
  })
}

const fleet = "q80-eu q90-eu q80-us"

fn with_fleet(scene: fn()) {
  with_tool(() => {
    for model in fleet.words() {
      write_file("{model}/bin/tv", "the same everywhere")
      write_file("{model}/model", model)
      write_file("{model}/tuner", if model.ends_with("eu") { "DVB-T2" } else { "ATSC" })
    }

    scene()
  })
}

// The paths in a listing.
fn listed(path: Str) -> List<Text> {
  listing = read_file(path) else panic("{path} is missing")
  listing.lines().map(line => Text(line.cut_last('\t').1 else ""))
}

test "a plan has each layer's contents and each model's remainder" with scenarios {
  with_fleet(() => {
    expect run_command("plan {fleet} --out plan").exit_code == 0
    expect io.list_names("plan/layers") == ["1-all.tar", "1-all.txt", "2-eu.tar", "2-eu.txt"]
    expect listed("plan/layers/1-all.txt") == ["/", "/bin", "/bin/tv"]
    expect listed("plan/layers/2-eu.txt") == ["/tuner"]
    expect listed("plan/remainders/q80-eu.txt") == ["/model"]
    expect listed("plan/remainders/q80-us.txt") == ["/model", "/tuner"]
    expect read_file("plan/survey.txt") == run_command("survey {fleet}").stdout
  })
}

test "an archive's listing has each entry in full" with scenarios {
  with_tool(() => {
    for tree in ["a", "b"] {
      write_file("{tree}/su", "hello")
      file_details.chmod(system.any_path("{tree}/su"), 0o4750)
    }

    file_details.make_symlink("/su", "b/sudo")
    expect run_command("plan a b --out plan").exit_code == 0
    expect read_file("plan/layers/1-all.txt")
      == lines(["folder\t0755\t0\t-\t/", "file\t4750\t5\t{hello_digest}\t/su"])
    expect read_file("plan/remainders/a.txt") == ""
    expect read_file("plan/remainders/b.txt") == lines(["link\t0777\t3\t/su\t/sudo"])
  })
}

test "what doesn't fit in the layers allowed stays in the remainders" with scenarios {
  with_fleet(() => {
    expect run_command("plan {fleet} --out plan --layers 1").exit_code == 0
    expect io.list_names("plan/layers") == ["1-all.tar", "1-all.txt"]
    expect listed("plan/remainders/q80-eu.txt") == ["/model", "/tuner"]
    expect run_command("plan {fleet} --out other --layers -1").exit_code == 2
  })
}

test "a plan has up to 8 layers, unless it's given a limit" with scenarios {
  with_tool(() => {
    // Each of the 10 pairs of trees shares a file.
    for first in 0..5 {
      for second in 0..first {
        for tree in [first, second] { write_file("t{tree}/{first}-{second}", "hello") }
      }
    }

    for (option, count) in [("", 8), ("-n 9", 9), ("-n 99", 10)] {
      expect run_command("plan t0 t1 t2 t3 t4 -o plan{count} {option}").exit_code == 0
      expect io.list_names("plan{count}/layers").count(name => name.ends_with(".tar")) == count
    }
  })
}

test "the report says what each layer saves, and what more layers could" with scenarios {
  with_fleet(() => {
    report = lines([
      "Surveyed  91 B  in 3 trees",
      "Stored    53 B  in 1 layer and the remainders",
      "Saved     38 B  of the 44 B that unlimited layers would save",
      "",
      "Layer  Entries  Size  Saves  Models",
      "1-all        3  19 B   38 B  3 of 3",
      "",
      "Model   Own entries  Own size  Layers",
      "q80-eu            2      12 B  1-all",
      "q90-eu            2      12 B  1-all",
      "q80-us            2      10 B  1-all",
    ])

    expect run_command("plan {fleet} -o plan -n 1") == CommandResult { stdout: report }
    expect read_file("plan/report.txt") == report
  })
}

test "a link's text counts in the report's bytes" with scenarios {
  with_tool(() => {
    for tree in ["a", "b", "c"] {
      io.make_folders(system.any_path(tree))
      file_details.make_symlink("/bin/busybox", below(tree, "sh"))
    }

    expect run_command("plan a b c -o plan").stdout
      .contains("Saved     24 B  of the 24 B that unlimited layers would save")
  })
}

test "a model's name may have any character that a folder's can" with scenarios {
  with_tool(() => {
    name = each("q 80", "q\t80", "q\\80", "q\"80", "télé", ".q80")
    write_file("{name}/logo", "hello")
    expect run_command("plan '{name}' -o plan").exit_code == 0
    expect run_command("rebuild plan '{name}'")
      == CommandResult { stdout: read_file("plan/remainders/{name}.tar") else "" }
  })
}

test "a plan never goes inside a tree, or over anything" with scenarios {
  with_fleet(() => {
    write_file("mine/notes", "keep")
    write_file("memo", "keep")
    io.make_folders("empty")
    file_details.make_symlink("q90-eu/bin", "shortcut")
    before = main_host().edit_disk(disk => disk.files)
    inside = CommandResult {
      exit_code: 1,
      stderr: "layers: the plan would be inside the tree of q90-eu\n",
    }

    expect run_command("plan {fleet} --out q90-eu/plan") == inside
    expect run_command("plan {fleet} --out shortcut/plan") == inside
    for taken in ["mine", "memo", "empty"] {
      expect run_command("plan {fleet} --out {taken}") == refused("\"{taken}\": it already exists")
    }

    expect main_host().edit_disk(disk => disk.files) == before
  })
}

test "only its owner can read any part of a plan" with scenarios {
  with_fleet(() => {
    main_host().edit_disk(disk => disk.default_umask = 0)
    expect run_command("plan {fleet} --out plan").exit_code == 0

    var modes = Set<Int>()
    file_trees.walk("plan", visit => {
      modes.add(file_trees.metadata_of(visit)?.mode else panic("the plan is left alone"))
      :enter
    })

    expect modes == Set.of([0o600, 0o700])
    expect file_details.metadata("plan", follow: false)?.mode == 0o700
  })
}

test "a plan that fails leaves nothing behind" with scenarios {
  with_fleet(() => {
    file_details.chmod("q80-us/tuner", 0)
    before = io.list_names(".")
    expect run_command("plan {fleet} --out plan")
      == CommandResult { exit_code: 1, stderr: "layers: \"q80-us/tuner\": access is denied\n" }
    expect io.list_names(".") == before
  })
}

test "whatever fails, a plan is whole or absent" with scenarios {
  set_time_limit(120s)
  with_fleet(() => check_all_or_nothing("plan q80-eu q90-eu --out plan"))
}

test "of two plans for one folder, only one is saved" with scenarios {
  with_fleet(() => {
    check_concurrent("plan q80-eu q90-eu --out plan", "plan q80-us --out plan", busy: ["busy"])
  })
}

test "a rebuild prints nothing if the plan is damaged or lacks the model" with scenarios {
  with_fleet(() => {
    expect run_command("plan {fleet} -o plan").exit_code == 0
    expect run_command("rebuild plan q80-eu").stdout.contains("DVB-T2")
    expect run_command("rebuild plan q70") == refused("the plan has no model named q70")
    expect run_command("rebuild plan q80-eu", has_terminal: true).exit_code == 1
    piped = start_command("rebuild plan q80-eu", has_piped_output: true, has_terminal: true)
    expect piped.wait_for_exit(1m) == 0

    layer = io.read("plan/layers/2-eu.tar")
    wrong = refused("the plan's archives don't add up to the surveyed tree of q80-eu")
    for other in [
      layer.replace("DVB", "ISD"),
      io.read("plan/layers/1-all.tar"),
      layer[1024..].map(byte => byte),
    ] {
      write_file("plan/layers/2-eu.tar", other)
      expect run_command("rebuild plan q80-eu") == wrong
    }

    for size in [0, 511, 515, 1024] {
      write_file("plan/layers/2-eu.tar", layer[..size])
      expect run_command("rebuild plan q80-eu") == refused("\"plan/layers/2-eu.tar\" is damaged")
    }

    expect run_command("rebuild plan q80-us").exit_code == 0
    write_file("plan/plan.json", "[]")
    expect run_command("rebuild plan q80-us") == refused("\"plan/plan.json\" is damaged")
  })
}

test "a rebuild is refused if another archive has been joined to a layer" with scenarios {
  with_fleet(() => {
    expect run_command("plan {fleet} -o plan").exit_code == 0
    joined = io.read("plan/layers/2-eu.tar") + io.read("plan/remainders/q80-us.tar")
    write_file("plan/layers/2-eu.tar", joined)
    expect run_command("rebuild plan q80-eu") == refused("\"plan/layers/2-eu.tar\" is damaged")
  })
}

fn refused(message: Str) -> CommandResult {
  CommandResult { exit_code: 1, stderr: "layers: {message}\n" }
}

// What one tree has at one path. Each case differs from another in just one way.
type Variant =
  | absent
  | file
  | other_bytes
  | other_mode
  | link
  | other_link
  | folder
  | private_folder

fn put(path: Text, variant: Variant) {
  at = system.any_path(path)
  match variant {
    :absent => {}
    :file | :other_mode => write_file(path, "one")
    :other_bytes => write_file(path, "two")
    :link => file_details.make_symlink("/one", at)
    :other_link => file_details.make_symlink("/two", at)
    :folder | :private_folder => write_file("{path}/inside", "one")
  }

  if variant is :other_mode | :private_folder { file_details.chmod(at, 0o700) }
}

type LayerLimit = Int where 0 <= it <= 3

// The archive to expect comes from a plan for that tree alone, where nothing is shared or merged.
test "every model is rebuilt exactly" (rows: [[Variant; 3]; 3], limit: LayerLimit) with scenarios {
  with_tool(() => {
    for tree in 0..3 {
      write_file("t{tree}/a-same", "same")
      for index, name in ["a", "a.b", "c"] { put("t{tree}/{name}", rows[index][tree]) }
    }

    expect run_command("plan t0 t1 t2 -o plan -n {limit}").exit_code == 0
    for tree in 0..3 {
      expect run_command("plan t{tree} -o alone{tree}").exit_code == 0
      whole = read_file("alone{tree}/remainders/t{tree}.tar") else panic("the plan has a remainder")
      expect run_command("rebuild plan t{tree}") == CommandResult { stdout: whole }
    }
  })
}

// Runs the command once for each of its file operations, and makes `change` just before that one.
// Each run has a new folder, which both functions are given and which takes the place of DIR.
fn race(
  command: Str,
  set_up: fn(Str) fails io.Error,
  change: concurrent fn(Str) fails io.Error,
) -> List<(Text, CommandResult)> {
  var runs = List<(Text, CommandResult)>()
  loop {
    dir = "run{runs.size}"
    set_up(dir)
    (outcome, changed) = sim.pause_at_file_operation(
      runs.size + 1,
      1m,
      () => run_command(command.replace("DIR", dir)),
      _ => change(dir) catch e { panic("the change failed: {e}") },
    )

    if changed is none { return runs }
    runs.push((dir, outcome))
  }
}

// What another program may do to a tree during a run.
type Change =
  | rewrite_file
  | rewrite_keeping_time
  | replace_file
  | remove_file
  | file_to_link
  | folder_to_link
  | link_to_folder
  | rename_folder

fn below(dir: Str, path: Str) -> Path { system.any_path("{dir}/{path}") }

fn set_up_tree(dir: Str) {
  write_file("{dir}/tv/etc/key", "hello")
  write_file("{dir}/outside/key", "secret")
  file_details.chmod(below(dir, "outside/key"), 0o600)
  file_details.make_symlink("../outside", below(dir, "tv/var"))
}

fn Change.make(self, dir: Str) {
  key = below(dir, "tv/etc/key")
  match self {
    :rewrite_file => io.open_to_write(key).write_at(0, "HELLO again")
    :rewrite_keeping_time => {
      was = file_details.metadata(key, follow: false) else panic("the tree has this file")
      io.open_to_write(key).write_at(0, "HELLO")
      file_details.set_times(key, was.modified, was.accessed)
    }
    :replace_file => io.rename(below(dir, "outside/key"), key)
    :remove_file => io.remove(key)
    :file_to_link => {
      io.remove(key)
      file_details.make_symlink("../../outside/key", key)
    }
    :folder_to_link => {
      io.rename(below(dir, "tv/etc"), below(dir, "moved"))
      file_details.make_symlink("../outside", below(dir, "tv/etc"))
    }
    :link_to_folder => {
      io.remove(below(dir, "tv/var"))
      io.rename(below(dir, "outside"), below(dir, "tv/var"))
    }
    :rename_folder => io.rename(below(dir, "tv/etc"), below(dir, "tv/conf"))
  }
}

// Sets up before/tv, and after/tv which has had the change.
fn set_up_both(change: Change) {
  for dir in ["before", "after"] { set_up_tree(dir) }
  change.make("after")
}

fn is_refusal_about(outcome: CommandResult, tree: Str) -> Bool {
  outcome.exit_code == 1
    and outcome.stdout == ""
    and outcome.stderr.starts_with("layers: \"{tree}/")
}

test "a survey that meets a change fails, or shows the tree before or after it" with scenarios {
  with_tool(() => {
    change = each(Change.all)
    set_up_both(change)
    surveys = ["before", "after"].map(dir => run_command("survey {dir}/tv"))
    expect surveys.all(survey => survey.exit_code == 0) and surveys[0] != surveys[1]

    runs = race("survey DIR/tv", set_up_tree, dir => change.make(dir))
    expect runs.any(((_, outcome)) => outcome.exit_code == 1)
    for (dir, outcome) in runs {
      expect surveys.has(outcome) or is_refusal_about(outcome, "{dir}/tv")
    }
  })
}

// In the order that they're read, so something can be moved both ahead of the survey and behind it.
const movable: List<Text> = ["a", "a/file", "b/sub", "b/sub/file", "c", "link"]
const destinations: List<Text> = ["0", "a/file", "a/new", "b/sub/file", "c/new", "z", "../outside"]

fn set_up_movable(dir: Str) {
  for folder in ["a", "b/sub", "c"] { write_file("{dir}/tv/{folder}/file", folder.first_bytes(1)) }
  file_details.make_symlink("/a", below(dir, "tv/link"))
}

test "wherever something is moved during a survey, it's never lost or seen twice" with scenarios {
  (from, to) = (each(movable), each(destinations))
  is_folder = from is "a" | "b/sub" | "c"
  if to == from or to.starts_with("{from}/") or (is_folder and to.ends_with("file")) { return }

  with_tool(() => {
    for dir in ["before", "after"] { set_up_movable(dir) }
    io.rename(below("after/tv", from), below("after/tv", to))
    surveys = ["before", "after"].map(dir => run_command("survey {dir}/tv"))
    expect surveys.all(survey => survey.exit_code == 0) and surveys[0] != surveys[1]

    for (dir, outcome) in race(
      "survey DIR/tv",
      set_up_movable,
      dir => io.rename(below("{dir}/tv", from), below("{dir}/tv", to)),
    ) {
      expect surveys.has(outcome) or is_refusal_about(outcome, "{dir}/tv")
    }
  })
}

test "a plan that meets a change is absent, or has the tree before or after it" with scenarios {
  with_tool(() => {
    change = each(Change.all)
    set_up_both(change)
    archives = ["before", "after"].map(dir => {
      expect run_command("plan {dir}/tv -o {dir}/plan").exit_code == 0
      CommandResult { stdout: read_file("{dir}/plan/remainders/tv.tar") else "" }
    })

    for (dir, outcome) in race("plan DIR/tv -o DIR/plan", set_up_tree, dir => change.make(dir)) {
      if outcome.exit_code == 0 {
        expect archives.has(run_command("rebuild {dir}/plan tv"))
      } else {
        expect is_refusal_about(outcome, "{dir}/tv") and not io.exists(below(dir, "plan"))
      }
    }
  })
}

test "a rebuild never succeeds with bytes that changed after they were checked" with scenarios {
  with_tool(() => {
    write_file("tv/logo", "hello")
    expect run_command("plan tv -o plan").exit_code == 0
    whole = run_command("rebuild plan tv")
    at = whole.stdout.find_bytes("hello") else panic("the archive has the file")
    needed = ["plan.json", "remainders/tv.tar"]
    runs = race(
      "rebuild DIR tv",
      dir => for name in needed { write_file("{dir}/{name}", io.read(below("plan", name))) },
      dir => io.open_to_write(below(dir, "remainders/tv.tar")).write_at(at, "j"),
    )

    expect runs.any(((_, outcome)) => outcome.stderr.contains("it has changed"))
    for (_, outcome) in runs { expect outcome == whole or outcome.exit_code == 1 }
  })
}
