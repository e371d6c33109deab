// Sets the command up on a simulated machine, and tests its options. tests/ has the rest.
import server/scenarios { read_file, run_command, write_file }
import ./tests/helpers { bad_input }

const examples = embed "../examples/"

pub fn with_empty_folder(scene: fn()) { scenarios.run(main, autostart: false, scene) }

pub fn with_examples(scene: fn()) {
  with_empty_folder(() => {
    for (name, contents) in examples { write_file(name, contents) }
    scene()
  })
}

pub fn example(name: Str) -> Text { read_file(name) else panic("there's no such example") }

test "batch needs a weights file and a good tolerance" with scenarios {
  with_examples(() => {
    result = run_command("batch pork.cuts steaks.plan{each("", " side-17.csv -t 101%")}")
    expect result.exit_code == 2 and result.stdout.is_empty()
  })
}

test "check and batch don't take prices" with scenarios {
  with_examples(() => {
    write_file("prices.csv", "cut,price\nHam,8\n")
    words = each("check pork.cuts steaks.plan", "batch pork.cuts steaks.plan side-17.csv")
    expect run_command("{words} --prices prices.csv")
      == bad_input("unknown option --prices (see --help)")
  })
}

test "a second tolerance is refused, however each is written" with scenarios {
  with_examples(() => {
    spellings: List<Str> = ["-t ", "-t", "--tolerance ", "--tolerance="]
    (first, second) = ("{each(spellings)}0", "{each(spellings)}{each("0", "5")}")
    result =
      run_command("{each("report", "batch")} pork.cuts {first} steaks.plan side-17.csv {second}")
    expect result == bad_input("--tolerance was given twice (see --help)")
  })
}
