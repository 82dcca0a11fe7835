// Runs the real main twice at once, on a simulated machine.
import io
import tasks
import extra/tui
import server/scenarios { HostProcess, becomes_true, main_host, start_command }
import ./main

fn shows(game: HostProcess, words: Str) -> Bool {
  becomes_true(1s, () => {
    var pane = tui.Pane.new(80, 24, 0)
    _ = pane.push(game.terminal_output().bytes)
    pane.frame(0).text().contains(words)
  })
}

test "a second copy is turned away, and a killed one has lost only its last few seconds"
    with scenarios {
  scenarios.run(main.main, autostart: false, () => {
    first = start_command("game", has_terminal: true)
    first.type_text("2 b")
    expect shows(first, "110 coins")

    second = start_command("game", has_terminal: true)
    expect second.wait_for_exit(1s) == 1

    _ = tasks.sleep(11s)
    first.signal(:kill)
    _ = first.wait_for_exit(1s)
    third = start_command("game", has_terminal: true)
    expect shows(third, "110 coins")
    third.type_text("q")
    expect third.wait_for_exit(1s) == 0
  })
}

fn move_folder(from: Path, to: Path) {
  io.rename(from, to) catch e { panic("it wasn't moved: {e}") }
}

test "a copy whose folder has been moved doesn't save over the game that took its place"
    with scenarios {
  scenarios.run(main.main, autostart: false, () => {
    first = start_command("game", has_terminal: true)
    first.type_text("2 b")
    expect shows(first, "110 coins")
    main_host().run_function(() => move_folder("game", "old-game"))

    second = start_command("game", has_terminal: true)
    second.type_text("2 bbq")
    expect second.wait_for_exit(1s) == 0
    first.type_text("q")
    expect first.wait_for_exit(1s) == 0

    expect shows(start_command("game", has_terminal: true), " 70 coins")
    expect shows(start_command("old-game", has_terminal: true), "110 coins")
  })
}
