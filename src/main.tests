// These tests run the real main on a simulated machine.
import server/scenarios { CommandResult, run_command, write_file }
import ./samples { trainer_text, trainer_with }

fn with_tool(scene: fn()) {
  scenarios.run(main, autostart: false, files: [("trainer.json", trainer_text())], scene)
}

test "a design gets a report" with scenarios {
  with_tool(() => {
    outcome = run_command("trainer.json")
    expect outcome.exit_code == 0
    expect outcome.stdout.starts_with("Two-meter trainer\n")
  })
}

test "a missing or faulty design gets a message and no report" with scenarios {
  with_tool(() => {
    expect run_command("lost.json") == CommandResult {
      exit_code: 2,
      stderr: "glider-trim: \"lost.json\": no such file or folder\n",
    }

    write_file("bad.json", trainer_with(`"x": 260,`, ""))
    expect run_command("bad.json")
      == CommandResult { exit_code: 2, stderr: "glider-trim: bad.json: \"wing.x\": is needed\n" }
    expect run_command("").exit_code == 2
  })
}

test "a glider that balances behind its neutral point is labeled unstable" with scenarios {
  with_tool(() => {
    expect not run_command("trainer.json").stdout.contains("UNSTABLE")
    write_file("heavy.json", trainer_with(`"grams": 48`, `"grams": 90`))
    printed = run_command("heavy.json").stdout
    expect printed.contains("\nUNSTABLE: ")
    expect not printed.contains("Tail °")
  })
}

test "a tail that overlaps the wing is refused" with scenarios {
  with_tool(() => {
    write_file("bad.json", trainer_with(`"x": 1020`, `"x": 480`))
    expect run_command("bad.json") == CommandResult {
      exit_code: 2,
      stderr: "glider-trim: bad.json: the wing and the tail overlap, as seen from above\n",
    }
  })
}

test "the report warns of a tip stall, and of a stall that the tail can't reach" with scenarios {
  with_tool(() => {
    usual = run_command("trainer.json").stdout
    expect usual.contains("\nStall begins at ")
    expect not usual.contains("tip stall") and not usual.contains("doesn't reach")

    write_file("wash-in.json", trainer_with(`"twist": -1.5`, `"twist": 8`))
    expect run_command("wash-in.json").stdout.contains("That's a tip stall")
    write_file("stiff.json", trainer_with(`"min": -6`, `"min": 1.8`))
    expect run_command("stiff.json").stdout.contains("The tail's travel doesn't reach")
  })
}
