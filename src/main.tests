// These tests run the real main on a simulated machine. Other modules' tests use the two helpers.
import json
import server/scenarios { CommandResult, read_file, run_command, write_file }
import ./design { Design }
import ./reading { as_built_in }
import ./samples { trainer_text, trainer_with }

// Returns the report that the command prints for a design.
pub fn report_for(glider: Design) -> Text { report_on(json.encode(glider)) }

pub fn with_tool(scene: fn()) {
  scenarios.run(main, autostart: false, files: [("trainer.json", trainer_text())], scene)
}

test "the trainer gets the report that README.md shows" with scenarios {
  with_tool(() => {
    outcome = run_command("trainer.json")
    expect outcome.exit_code == 0
    expect outcome.stdout.starts_with("Two-meter trainer\n")
    lines = outcome.stdout.lines()
    expect lines.has("Safe balance range: x = 331.4 to 362.6 mm, static margin 20.0% to 5.0%")
    expect lines.has("As built: 660 g, balancing at x = 368.3 mm, static margin 2.3%")
    expect outcome.stdout.contains(
      "add 45.1 g at x = 35 mm. The least that reaches the safe range is 11.5 g."
    )
    expect lines.has("     5.50    6.18   -1.11  0.919      0.30         18.5")
    expect outcome.stdout.contains("Stall begins at 5.09 m/s on the wing, 145 mm from the root")
  })
}

// Each NAME.json there is a design, and NAME.txt is its whole report.
const golden = embed "../test/golden/"

test "each design in test/golden gets the report that's beside it" with scenarios {
  scenarios.run(main, autostart: false, () => {
    for (name, contents) in golden { write_file(name, contents) }

    designs = golden.filter_map(((name, _)) => name.strip_suffix(".json"))
    expect designs.size == 7
    for name in designs {
      stdout = read_file("{name}.txt") else panic("each design has its report")
      expect run_command("{name}.json") == CommandResult { exit_code: 0, stdout }
    }
  })
}

test "a missing or faulty design gets a message and no report" with scenarios {
  with_tool(() => {
    expect run_command("lost.json") == CommandResult {
      exit_code: 2,
      stderr: "glider-trim: \"lost.json\": no such file or folder\n",
    }

    write_file("bad.json", trainer_with(`"x": 260,`, ""))
    expect run_command("bad.json")
      == CommandResult { exit_code: 2, stderr: "glider-trim: bad.json: \"wing.x\": is needed\n" }
    expect run_command("").exit_code == 2
  })
}

test "a glider that balances behind its neutral point is labeled unstable" with scenarios {
  with_tool(() => {
    expect not run_command("trainer.json").stdout.contains("UNSTABLE")
    write_file("heavy.json", trainer_with(`"grams": 48`, `"grams": 90`))
    as_built = as_built_in(run_command("heavy.json").stdout)
    expect as_built.contains("\nUNSTABLE: ")
    expect not as_built.contains("Tail °")
  })
}

test "a tail that overlaps the wing is refused" with scenarios {
  with_tool(() => {
    write_file("bad.json", trainer_with(`"x": 1020`, `"x": 480`))
    expect run_command("bad.json") == CommandResult {
      exit_code: 2,
      stderr: "glider-trim: bad.json: the wing and the tail overlap, as seen from above\n",
    }
  })
}

test "a canard that overlaps the wing is refused, and so is more than a tonne" with scenarios {
  with_tool(() => {
    write_file("canard.json", trainer_with(`"x": 1020`, `"x": 150`))
    expect run_command("canard.json") == CommandResult {
      exit_code: 2,
      stderr: "glider-trim: canard.json: the wing and the tail overlap, as seen from above\n",
    }

    write_file("heavy.json", trainer_with(`"grams": 310`, `"grams": 999651`))
    expect run_command("heavy.json") == CommandResult {
      exit_code: 2,
      stderr: "glider-trim: heavy.json: the masses come to more than 1000000 g\n",
    }
  })
}
