// tailor [FOLDER]
//
// Runs the workshop on the terminal until the player quits, and saves it as it goes.
import cli
import io
import screen_io { ScreenIo }
import settings
import terminal
import extra/term_ui as ui
import ./app { App }
import ./saving { SaveFolder }
import ./view
import ./workshop { Workshop }

// Tailor Under the Mango Tree, an idle workshop.
data Options {
  folder: cli.File?,  // where to keep the workshop, in place of ~/.local/state/mango-tailor
}

Options is cli.Cli { folder as "FOLDER" }

// How long the program has to finish after a signal such as SIGTERM.
const time_to_stop = 5s
const save_interval = 10s

type Failure { message: LogLine }

// Nothing is saved until the folder is locked and its save has been read or found to be missing.
claim before SaveFolder.save(_, _) { io.Folder.lock returned _ and saving.load returned _ }

claim before Workshop.opening_day(_) { saving.load returned none }

// A folder's name can pass to another while the game runs, so files are reached only through the
// folder that was opened and locked.
claim never uses files except [
  io.Folder.open_or_create,
  io.Folder.lock,
  io.Folder.read,
  io.Folder.save,
]

claim never uses files except [saving.open, SaveFolder.save]

fn usual_folder() -> Path {
  settings.path("XDG_STATE_HOME/mango-tailor")
    else settings.path("HOME/.local/state/mango-tailor")
    else fail settings.invalid("HOME", "it isn't set")
}

fn load_or_start(path: Path) -> (SaveFolder, App) {
  (folder, saved) = saving.open(path) catch e {
    message: LogLine = match e {
      saving.AlreadyOpen(_) => "this workshop is already open in another window"
      saving.Unreadable(_) => "the saved workshop in {path} is damaged, and has been left as it is"
      io.Error(problem) => "can't open the workshop: {problem}"
    }

    fail Failure { message }
  }

  if saved is some(shop) { return (folder, App { shop, page: :orders }) }
  (folder, App { shop: Workshop.opening_day(Random.bytes(8).load_le64(0)) })
}

// The game goes on after a failure, and the save is tried again.
pub fn autosave(folder: SaveFolder, edit app: App) {
  if ui.every("save", save_interval) {
    app.save_failure = none
    folder.save(app.shop) catch e { app.save_failure = "{e}" }
  }
}

fn play(path: Path) -> ui.Ending {
  (folder, loaded) = load_or_start(path)
  var app = loaded
  options = ui.Options { uses_mouse: false }
  (ending, received) = terminal.full_screen(time_to_stop, screen => with ScreenIo = screen.io() {
    if ScreenIo.palette() is :ansi256 { app.palette = :coarse }
    ui.run(edit app, options, (edit draft, edit provider) => with ui.View = edit provider {
      view.show(edit draft)
      autosave(folder, edit draft)
    })
  }) catch e {
    fail Failure { message: "can't use the terminal: {e}" }
  }

  // If a signal stopped the program, it exits by that signal once main has returned.
  if received is some(signal) { Signals.exit_with_signal(signal) }
  folder.save(app.shop) catch e { fail Failure { message: "can't save the workshop: {e}" } }
  ending
}

fn main() -> u8 {
  options = cli.read<Options>("tailor") catch e { return cli.report(e) }
  ending = play(options.folder?.path() else usual_folder()) catch e {
    return match e {
      Failure(failure) => io.report(1, "tailor: {failure.message}")
      settings.Invalid(problem) => io.report(2, "tailor: {problem}")
    }
  }

  match ending {
    :quit => 0
    :interrupted => 130  // as a shell reports Ctrl-C
  }
}
