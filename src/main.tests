// These tests run the real main on a simulated machine.
import server/scenarios { run_command, write_file }

test "the rules are checked" with scenarios {
  scenarios.run(main, autostart: false, () => {
    write_file("rules.json", `{"columns": [{"name": "id", "type": "integer"}]}`)
    expect run_command("--rules rules.json").exit_code == 0
    write_file("rules.json", `{"columns": []}`)
    expect run_command("--rules rules.json").exit_code == 2
  })
}
