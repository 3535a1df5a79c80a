// These run whole copies of the program on a simulated machine.
import extra/tui
import server/scenarios { HostProcess, becomes_true, start_command }
import ./main

fn shows(program: HostProcess, text: Str) -> Bool {
  becomes_true(5s, () => {
    var pane = tui.Pane.new(80, 24, 0)
    _ = pane.push(program.terminal_output().bytes)
    pane.frame(0).text().contains(text)
  })
}

test "a second window is kept out, and what the first has shown survives a crash" with scenarios {
  scenarios.run(main.main, autostart: false, () => {
    first = start_command("hale", has_terminal: true)
    first.type_text("John Hale\rnweaver\r")
    expect shows(first, "1 weaver")
    expect start_command("hale", has_terminal: true).wait_for_exit(5s) == 1

    if each(true, false) { first.signal(:kill) } else { scenarios.power_loss() }
    _ = first.wait_for_exit(1s)
    expect shows(start_command("hale", has_terminal: true), "1 weaver")
  })
}
