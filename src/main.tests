import server/scenarios { CommandResult, run_command, write_file }

const examples = embed "../examples/"

fn with_examples(scene: fn()) {
  scenarios.run(main, autostart: false, () => {
    for (name, contents) in examples { write_file(name, contents) }
    scene()
  })
}

fn bad_input(message: Str) -> CommandResult {
  CommandResult { exit_code: 2, stderr: "cutyield: {message}\n" }
}

const refusal = """
  cutyield: the plan is refused:
    "Loin roast" and "Loin steaks" both claim loin eye/center
    "Whole tenderloin" and "Chump chops" both claim tenderloin/head

  """

test "check accepts a plan, and lists any unused meat" with scenarios {
  with_examples(() => {
    accepted = "No two cuts claim the same meat.\n"
    expect run_command("check pork.cuts steaks.plan") == CommandResult { stdout: accepted }
    write_file("plan", "Shoulder\nBelly\nLoin")
    expect run_command("check pork.cuts plan")
      == CommandResult { stdout: "{accepted}No finished cut uses: rump, ham\n" }
  })
}

test "check refuses a plan, and names its clashes" with scenarios {
  with_examples(() => {
    expect run_command("check pork.cuts clash.plan")
      == CommandResult { exit_code: 1, stderr: refusal }
  })
}

test "a bad file is named" with scenarios {
  with_examples(() => {
    write_file("cuts", "carcass Hen\n  Wing: wing")
    write_file("plan", "Wing")
    expect run_command("check x plan") == bad_input("x: no such file or folder")
    expect run_command("check cuts plan")
      == bad_input(`cuts: line 2: there is no muscle or portion called "wing"`)
    expect run_command("check pork.cuts plan") == bad_input(`plan: there is no cut called "Wing"`)
  })
}
