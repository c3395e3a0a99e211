// When the file is written, and which outputs are refused.
import file_details
import system
import server/scenarios {
  CommandResult, becomes_true, check_all_or_nothing, main_host, read_file, run_command,
  start_command, write_file,
}
import ../main { broken_log, refusal, with_files }
import ../samples { pick_line }

fn link_refusal(name: Str) -> CommandResult {
  refusal("{name} is a symbolic link, which could lead anywhere; choose the output with --out")
}

fn make_link(name: Str, target: Str) {
  main_host()
    .run_function(() => file_details.make_symlink(system.any_path(target), system.any_path(name)))
}

table Target | path: Str {
  file       | "precious"
  below      | "folder/precious"
  above      | "../precious"
  absent     | "absent"
  folder     | "folder"
  input      | "log"
  link       | "link"
  itself     | "loop"
}

// Links the default output to the target, and returns the disk's files as they then are.
fn plant_link(name: Str, target: Target) -> Map<Text, List<u8>> {
  for file in ["precious", "folder/precious", "../precious"] { write_file(file, "earlier work") }
  make_link("link", "precious")
  make_link("loop", name)
  make_link(name, target.path)
  main_host().edit_disk(disk => disk.files)
}

table Step | text: Str {
  folder   | "folder"
  file     | "file"
  absent   | "absent"
  same     | "."
}

test "nothing is written without a yes" with scenarios {
  with_files(broken_log(), "", () => {
    write_file("out", "earlier work")
    result = run_command("log -o out", input: each("1\nn\n", "1\n\n", "1\n", "y\n", ""))
    expect result.exit_code == 1 and read_file("out") == "earlier work"
    expect result.stderr.ends_with(
      "Replace out with these trailers? [y/N]\npick-repair: nothing was written\n"
    )
  })
}

test "an input is never replaced" with scenarios {
  with_files(broken_log(), "", () => {
    expect run_command("log map -o {each("./log", "map")}", input: "1\ny\n")
      == refusal("the output would replace an input; choose another file with --out")
  })
}

test "an output in a folder that doesn't exist is refused before any question" with scenarios {
  with_files(broken_log(), "", () => {
    expect run_command("log --upstream main --out nope/repaired.log", input: "1\ny\n")
      == refusal("nope/repaired.log: no such file or folder")
  })
}

test "an output that's a folder is refused before any question" with scenarios {
  with_files(broken_log(), "", () => {
    (folder, option) = each(("reports", "--out reports"), ("repaired.log", ""))
    write_file("{folder}/earlier.txt", "earlier work")
    expect run_command("log --upstream main {option}", input: "1\ny\n")
      == refusal("{folder}: it's a folder")
    expect read_file("{folder}/earlier.txt") == "earlier work"
  })
}

test "a default output that's a link is refused before any question" with scenarios {
  with_files(broken_log(), "", () => {
    write_file("precious", "earlier work")
    make_link("repaired.log", "precious")
    expect run_command("log", input: "1\ny\n") == link_refusal("repaired.log")
    expect read_file("precious") == "earlier work"
  })
}

test "the script's output is checked as the log's is" with scenarios {
  with_files(broken_log(), "", () => {
    expect run_command("log --notes -o log")
      == refusal("the output would replace an input; choose another file with --out")
    write_file("repaired.sh/earlier.txt", "earlier work")
    expect run_command("log --notes") == refusal("repaired.sh: it's a folder")
  })
}

test "without --out, a link to anything is refused at once, and no file changes" with scenarios {
  with_files(broken_log(), "", () => {
    (name, option) = each(("repaired.log", ""), ("repaired.sh", "--notes"))
    before = plant_link(name, each(Target.all))
    expect run_command("log {option}", input: "1\ny\n") == link_refusal(name)
    expect main_host().edit_disk(disk => disk.files) == before
  })
}

test "without --out, no file changes through a link that appears during the run" with scenarios {
  with_files(broken_log(), "", () => {
    (name, option) = each(("repaired.log", ""), ("repaired.sh", "--notes"))
    app = start_command("log {option}")
    (early, awaited, late) = each(("", "Pick one", "1\ny\n"), ("1\n", "[y/N]", "y\n"))
    app.type_text(early)
    expect becomes_true(2s, () => app.stderr().contains(awaited))
    before = plant_link(name, each(Target.all))
    app.type_text(late)
    expect app.wait_for_exit(1s) == 3 and app.stdout().contains(pick_line("a"))
    expect main_host().edit_disk(disk => disk.files) == before
  })
}

test "a link that I give by --out is followed, even with the default's name" with scenarios {
  with_files(broken_log(), "", () => {
    target = each(Target.file, Target.below, Target.absent)
    _ = plant_link("repaired.log", target)
    result = run_command("log --out repaired.log", input: "1\ny\n")
    expect result.exit_code == 0 and read_file(target.path) == result.stdout
  })
}

// Each folder on the disk has a file and a folder, as deep as the paths go.
test "an output is either written, or refused before any question with nothing created" (
  above: [Step?; 2],
  last: Step,
  has_slash: Bool,
) with scenarios {
  way = above.filter_map(step => step)
  out = (way + [last]).map(step => step.text).join("/") + if has_slash { "/" } else { "" }
  with_files(broken_log(), "", () => {
    for depth in 0..4 { write_file("folder/".repeat(depth) + "file", "earlier work") }
    before = main_host().edit_disk(disk => (disk.files, disk.folders))
    result = run_command("log -o {out}", input: "1\ny\n")
    if way.all(step => step is :folder | :same) and last is :file | :absent and not has_slash {
      expect result.exit_code == 0 and read_file(out.replace("./", "")) == result.stdout
    } else {
      expect result.exit_code == 2 and result.stdout.is_empty()
      expect result.stderr.starts_with("pick-repair: {out}: ") and result.stderr.count("\n") == 1
      expect main_host().edit_disk(disk => (disk.files, disk.folders)) == before
    }
  })
}

test "if the file can't be written, the answers are still on standard output" with scenarios {
  with_files(broken_log(), "", () => {
    main_host().edit_disk(disk => { disk.free_bytes = 0 })
    result = run_command("log -o out", input: "1\ny\n")
    expect result.exit_code == 3 and result.stdout == broken_log(["a"], ["a"]).join("\n")
  })
}

test "whatever fails, the output is the old file or the new one" with scenarios {
  with_files(broken_log(), "", () => {
    write_file("out", "earlier work")
    check_all_or_nothing("log -o out", input: "1\ny\n")
  })
}
