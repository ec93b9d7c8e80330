// Symbolic links below the folders.
import system
import server/scenarios { CommandResult, run_command, write_file }
import ../samples { lucas_lehmer_file }
import ./machine { deny, link, remove, survey_while, with_tool }

fn link_warnings(result: CommandResult) -> List<Text> {
  result.stderr.lines().filter(line => line.contains("link")).map(line => copy line)
}

fn warning_of(path: Str) -> Text {
  "prime-survey: didn't follow the link {path}; name it as a folder to survey it"
}

fn link_to_another_disk() {
  write_file("work/p9941", lucas_lehmer_file(9941, 100))
  write_file("disk/now/p9941", lucas_lehmer_file(9941, 9000))
  link("work/current", "../disk/now")
}

test "a link to a folder outside the survey makes it incomplete" with scenarios {
  with_tool(() => {
    link_to_another_disk()
    result = run_command("work")
    expect result.stdout.lines()[..2]
      == ["M9941 Lucas-Lehmer: abandoned", "  Resume from work/p9941, at iteration 100 (1.0%)."]
    expect link_warnings(result) == [warning_of("work/current")]
    expect result.exit_code == 1 and result.stderr.contains("the survey is incomplete")
  })
}

test "naming a link as a folder completes the survey" with scenarios {
  with_tool(() => {
    link_to_another_disk()
    link("work/again", "../work")
    result = run_command("work work/current")
    expect result.stdout.lines()[..2] == [
      "M9941 Lucas-Lehmer: abandoned, duplicated in 2 folders",
      "  Resume from work/current/p9941, at iteration 9,000 (90.5%).",
    ]
    expect link_warnings(result).is_empty() and result.exit_code == 0
  })
}

test "each link is named once, safely, even if its target can't be looked at" with scenarios {
  with_tool(() => {
    write_file("disk/now/notes", "")
    link("work/a b\n", "../disk/now")
    link("work/{system.decode_file_name([0xe9])}", "../disk/now")
    if each(false, true) { deny(["disk", "disk/now"]) }

    result = run_command("work")
    expect link_warnings(result) == [warning_of(`work/a b\u{a}`), warning_of(`work/\x{e9}`)]
    expect result.exit_code == 1
  })
}

// A link is in work/a. It hides work if it leads to a folder that has some which isn't surveyed.
table Target      | path: Str           | hides_work: Bool {
  own_folder      | "."                 | false
  folder_above    | ".."                | false
  later_folder    | "../z"              | false
  other_root      | "/here/more/z"      | false
  outside         | "../../disk/now"    | true
  above_the_roots | "/here"             | true
  link_outside    | "/here/disk/latest" | true
  link_back       | "/here/disk/back"   | false
  file            | "/here/disk/notes"  | false
  below_a_file    | "../notes/x"        | false
  nothing         | "/mnt/gone"         | false
  loop_of_links   | "/here/disk/loop"   | false
}

type LinkLife = both_passes | first_pass | second_pass

test "just the links that hide work are warned of, and none changes the report" with scenarios {
  target = each(Target.all)
  life = each(LinkLife.all)
  (folders, shown) = each(("work more", "work/a/to"), ("more /here/work/ work", "/here/work/a/to"))
  with_tool(() => {
    for folder in ["work/a", "work/z", "more/z", "disk/now"] {
      write_file("{folder}/p9941", lucas_lehmer_file(9941, 100))
    }

    write_file("disk/notes", "")
    link("disk/latest", "now")
    link("disk/back", "../work/z")
    link("disk/loop", "loop")
    without_link = run_command(folders)

    if life is not :second_pass { link("work/a/to", target.path) }
    result = survey_while(folders, () => match life {
      :both_passes => {}
      :first_pass => remove("work/a/to")
      :second_pass => link("work/a/to", target.path)
    })

    expect result.stdout == without_link.stdout
    expect link_warnings(result) == if target.hides_work { [warning_of(shown)] } else { [] }
    expect result.exit_code == if target.hides_work { 1 } else { 0 }
  })
}
