// These tests run several copies of the program on one simulated machine.
import extra/tui
import server/scenarios { HostProcess, becomes_true, start_command }
import ./main as program

fn screen(process: HostProcess) -> Text {
  var pane = tui.Pane.new(80, 24, 0)
  _ = pane.push(process.terminal_output().bytes)
  pane.frame(0).text()
}

// Types the keys, and waits for the screen to show the text.
fn press(process: HostProcess, keys: Str, expected: Str) {
  process.type_text(keys)
  expect becomes_true(5s, () => screen(process).contains(expected))
}

fn start(arguments: Str) -> HostProcess {
  process = start_command(arguments, has_terminal: true)
  press(process, "", "Cash advance")
  process
}

test "a draft survives a kill, and a second window can't overwrite it" with scenarios {
  scenarios.run(program.main, autostart: false, () => {
    first = start("trip.json")
    second = start("trip.json")
    press(first, "\rAda\t\t75\r", "75.00 USD")
    press(second, "\rBea\r", "something else has changed the file")
    first.signal(:kill)
    second.type_text("q")
    expect second.wait_for_exit(5s) == 1 and second.stdout().contains(`"traveler": "Bea"`)

    third = start("trip.json")
    press(third, "", "Ada")
    third.type_text("q")
    expect third.wait_for_exit(5s) == 0
  })
}
