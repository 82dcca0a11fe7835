// tailor [FOLDER]
//
// Runs the workshop on the terminal until the player quits, and saves it as it goes.
import cli
import io
import screen_io { ScreenIo }
import settings
import terminal
import extra/term_ui as ui
import ./app { App }
import ./saving
import ./view
import ./workshop { Workshop }

// Tailor Under the Mango Tree, an idle workshop.
data Options {
  folder: cli.File?,  // where to keep the workshop, in place of ~/.local/state/mango-tailor
}

Options is cli.Cli { folder as "FOLDER" }

// How long the program has to finish after a signal such as SIGTERM.
const time_to_stop = 5s
const save_interval = 10s

type Failure { message: LogLine }

// Nothing is saved until the folder is locked and its save has been read or found to be missing.
claim before saving.save(_, _) { lock_folder returned _ and saving.load returned _ }

claim before Workshop.opening_day(_) { saving.load returned none }
claim never uses files except [lock_folder, saving.load, saving.save]

// A folder's name can pass to another while the game runs, so files are reached only through the
// folder that was opened and locked.
claim never uses files except [
  io.Folder.open_or_create,
  io.Folder.lock,
  io.Folder.read,
  io.Folder.save,
]

fn usual_folder() -> Path {
  settings.path("XDG_STATE_HOME/mango-tailor")
    else settings.path("HOME/.local/state/mango-tailor")
    else fail settings.invalid("HOME", "it isn't set")
}

// The lock keeps a second copy of the program from saving over this one's work.
fn lock_folder(folder: Path) -> io.Lock {
  io.make_folders(folder)
  io.lock("{folder}/", 0s) catch io.Error { reason: :busy, .. } {
    fail Failure { message: "this workshop is already open in another window" }
  }
}

fn load_or_start(folder: Path) -> App {
  saved = saving.load(folder) catch saving.Unreadable {} {
    fail Failure {
      message: "the saved workshop in {folder} is damaged, and has been left as it is",
    }
  }

  if saved is some(shop) { return App { shop, page: :orders } }
  App { shop: Workshop.opening_day(Random.bytes(8).load_le64(0)) }
}

// The game goes on after a failure, and the save is tried again.
fn autosave(folder: Path, edit app: App) {
  if ui.every("save", save_interval) {
    saving.save(folder, app.shop) catch e { app.notice = "Not saved: {e}" }
  }
}

fn play(folder: Path) -> ui.Ending {
  _lock = lock_folder(folder)
  var app = load_or_start(folder)
  options = ui.Options { uses_mouse: false }
  (ending, received) = terminal.full_screen(time_to_stop, screen => with ScreenIo = screen.io() {
    ui.run(edit app, options, (edit draft, edit provider) => with ui.View = edit provider {
      view.show(edit draft)
      autosave(folder, edit draft)
    })
  }) catch e {
    fail Failure { message: "can't use the terminal: {e}" }
  }

  // If a signal stopped the program, it exits by that signal once main has returned.
  if received is some(signal) { Signals.exit_with_signal(signal) }
  saving.save(folder, app.shop) catch e { fail Failure { message: "can't save the workshop: {e}" } }
  ending
}

fn main() -> u8 {
  options = cli.read<Options>("tailor") catch e { return cli.report(e) }
  ending = play(options.folder?.path() else usual_folder()) catch e {
    return match e {
      Failure(failure) => io.report(1, "tailor: {failure.message}")
      io.Error(problem) => io.report(1, "tailor: can't open the workshop: {problem}")
      settings.Invalid(problem) => io.report(2, "tailor: {problem}")
    }
  }

  match ending {
    :quit => 0
    :interrupted => 130  // as a shell reports Ctrl-C
  }
}
