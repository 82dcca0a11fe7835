// These tests run the real main on a fake terminal. Time is simulated, so waiting takes no time.
import file_details
import random
import sockets { FakeSignals }
import system { FakeDisk, FakeEnv, FakeLog, FakeStdin, FakeStdout }
import unix { FakeTerminal }
import ./player { Player }

with Env = FakeEnv { vars: Map(), arguments: ["game"] },
  Fs, Disk, FileInfo, FileControl = FakeDisk.new(),
  Log = FakeLog.new(),
  Signals = FakeSignals.new(),
  Stdin = FakeStdin { input: [], stays_open: true },
  Stdout, Console = FakeStdout.new(),
  Terminal = FakeTerminal.new()

fn saved_shop() -> Workshop {
  saving.load(io.Folder.open_to_read("game")) else panic("nothing was saved")
}

fn has_logged(words: Str) -> Bool { Log.lines.any(line => line.contains(words)) }

test "q saves and quits, and the next run carries on" {
  // If the q were lost, the program would rightly keep running.
  run_as_written()
  Stdin.after(1s, "2b")
  Stdin.after(2050ms, "q")
  expect main() == 0 and Terminal.mode is :normal
  first = saved_shop()
  expect first.stock.bought == 480 and first.now == 20

  Stdin.after(1050ms, "2bq")
  expect main() == 0
  expect saved_shop().stock.bought == 720 and saved_shop().now == 30
}

test "Ctrl-C saves too, but isn't a success" {
  run_as_written()
  Stdin.after(1s, "2b\x03")
  expect main() == 130 and saved_shop().stock.bought == 480
}

test "in a small window, b buys nothing, and q and Ctrl-C still save and quit" {
  run_as_written()
  (key, exit_code) = each(("q", 0), ("\x03", 130))
  Terminal.columns = 60
  Stdin.after(0s, "2b")
  Stdin.after(1050ms, "2b{key}")
  expect main() == exit_code and saved_shop().stock.bought == 240 and saved_shop().now == 10
}

fn resize_after(time: Duration, columns: Int, rows: Int) {
  Terminal.after(time, columns, rows)
  Signals.after(time, :winch)
}

// Each key comes after the signal has been delivered, but before the next beat.
test "keys stop working as soon as the window shrinks, and work as soon as it grows" {
  run_as_written()
  Stdin.after(0s, "2")
  resize_after(1020ms, 60, 20)
  Stdin.after(1050ms, "b4")
  resize_after(2020ms, 80, 24)
  Stdin.after(2050ms, "jbq")
  expect main() == 0 and saved_shop().takings.spent == 50
}

test "the table's color suits the terminal" {
  run_as_written()
  (color_term, board) = each(("", "48;5;94m"), ("truecolor", "48;2;107;74;48m"))
  Env.vars["TERM"] = "xterm-256color"
  Env.vars["COLORTERM"] = color_term
  Stdin.after(1s, "q")
  expect main() == 0 and Stdout.out.contains(board)
}

test "after SIGTERM, the workshop is saved and the terminal is put back" {
  run_as_written()  // If the signal were lost, the program would rightly keep running.
  Stdin.after(500ms, "2b")
  Signals.after(1s, :term)
  _ = main()
  expect Terminal.mode is :normal and Signals.exit_signal == :term
  expect saved_shop().stock.bought == 480
}

test "a damaged save is left alone" {
  run_as_written()
  Fs.files["game/workshop"] = copy "shopping list".bytes
  expect main() == 1 and has_logged("is damaged") and Fs.files["game/workshop"] == "shopping list"
}

test "a save that's empty, or can't be read, isn't replaced by a new game" {
  run_as_written()
  (path, words) = each(("game/workshop", "is damaged"), ("game/workshop/x", "can't open"))
  Fs.files[path] = []
  Stdin.after(11s, "q")
  expect main() == 1 and has_logged(words) and Fs.files.keys() == [path] and Fs.files[path] == ""
}

test "a save that's a link to a missing file isn't taken for a missing save" {
  run_as_written()
  io.make_folders("game")
  file_details.make_symlink("elsewhere", "game/workshop")
  Stdin.after(1s, "q")
  expect main() == 1 and has_logged("can't open") and Fs.files.is_empty()
}

test "with no folder named, it saves in the user's state folder" {
  run_as_written()
  (name, path) = each(
    ("HOME", "/ama/.local/state/mango-tailor/workshop"),
    ("XDG_STATE_HOME", "/ama/mango-tailor/workshop"),
  )
  Env.arguments = []
  Env.vars["HOME"] = "/elsewhere"
  Env.vars[name] = "/ama"
  Stdin.after(1s, "q")
  expect main() == 0 and Fs.files.keys() == [path]
}

test "a save that fails is reported, on the screen and at the end" {
  run_as_written()
  Fs.free_bytes = 0
  Stdin.after(11s, "q")
  expect main() == 1 and Stdout.out.contains("saved:") and has_logged("can't save the workshop")
}

// Opens the game as `play` does, so that a test can change the disk between screens.
fn saving_player(size: (Int, Int)) -> Player {
  (folder, app) = load_or_start("game")
  Player.start(app, size, folder)
}

test "in a small window, Not saved is the first line until a save succeeds" {
  run_as_written()
  var player = saving_player((60, 24))
  Fs.free_bytes = 0
  for time in [10s, 9s] {
    expect player.wait(time).starts_with("Not saved\nPlease enlarge the window\nto 80×24, or q")
  }

  Fs.free_bytes = 1_000_000
  expect player.wait(1s).starts_with("Please enlarge the window\nto 80×24, or q")
}

test "Not saved stays on every page, in a pause and beside a notice, until a save succeeds" {
  run_as_written()
  var player = saving_player((80, 24))
  Fs.free_bytes = 0
  expect not player.press(" ").contains("Not saved")
  expect player.wait(10s).contains("Not saved") and player.wait(5s).contains("Not saved")
  for page in 1..=8 { expect player.press("{page}").contains("Not saved") }

  screen = player.press("2kbb")
  expect screen.contains("Not saved") and screen.contains("paused")
  expect screen.contains("There aren't enough coins for a bolt of wax print.")

  Fs.free_bytes = 1_000_000
  expect not player.wait(5s).contains("Not saved")
}

test "whatever the keys and the window, the screen says so just while the latest save has failed" (
  seed: u64,
) {
  set_time_limit(120s)
  run_as_written()
  var rng = random.new(seed), player = saving_player((80, 24)), has_failed = false
  for second in 1..=45 {
    Fs.free_bytes = if rng.chance(0.5) { 0 } else { 1_000_000 }
    if second % 10 == 0 { has_failed = Fs.free_bytes == 0 }
    expect player.wait(1s).contains("Not saved") == has_failed

    if rng.chance(0.2) {
      player.session.resize((rng.between(60, 130), rng.between(20, 40)))
    }

    keys = List.filled_by(3, _ => Char("12345678 bbpxunk\r"[rng.below(17)]))
    for key in keys {
      expect player.press("{key}").contains("Not saved") == has_failed
    }
  }
}

test "it says so if there's no terminal" {
  Terminal.attached = false
  expect main() == 1 and has_logged("can't use the terminal")
}
