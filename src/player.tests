// Plays the game with no terminal, for tests that press keys and read the screen.
import extra/term_ui as ui
import ./app { App }
import ./main { autosave }
import ./saving { SaveFolder }
import ./view { beat }
import ./workshop { Workshop }

pub const down = "\x1b[B"

// With a `folder`, the game is saved as it goes, just as main saves it.
pub data Player { app: App, session: ui.Session, folder: SaveFolder? = none }

// Starts on the Cloth page, with no cloth and nobody waiting.
pub fn Player.new(size: (Int, Int) = (80, 24)) -> Player {
  Player.start(App { shop: Workshop(1), page: :cloth }, size, none)
}

pub fn Player.at(take shop: Workshop) -> Player {
  Player.start(App { shop, page: :cloth }, (80, 24), none)
}

pub fn Player.start(take app: App, size: (Int, Int), take folder: SaveFolder?) -> Player {
  var player = Player { app, session: ui.Session.new(size), folder }
  _ = player.screen()
  player
}

pub fn Player.screen(edit self) -> Text {
  frame = @session.render((edit provider) => with ui.View = edit provider {
    view.show(edit @app)
    if @folder is some(folder) { autosave(folder, edit @app) }
  })

  frame.text()
}

// Returns the screen after these keys.
pub fn Player.press(edit self, keys: Str) -> Text {
  @session.send_keys(keys)
  @screen()
}

// Moves the clock on in one jump, so each timer that's due fires just once.
pub fn Player.wait(edit self, time: Duration) -> Text {
  @session.advance(time)
  @screen()
}

pub fn Player.watch(edit self, beats: Int) -> Text {
  for _ in 0..beats { _ = @wait(beat) }
  @screen()
}

// Only the workshop moves, even in a pause, so the selections don't follow what was chosen.
pub fn Player.tick_shop_until(edit self, is_ready: fn(Workshop) -> Bool) {
  while not is_ready(@app.shop) {
    expect @app.shop.now < 20_000
    @app.shop.tick()
  }
}

// The whole game moves as it does in play, selections and all, but is drawn only at the end.
pub fn Player.run_game_until(edit self, is_ready: fn(Workshop) -> Bool) {
  while not is_ready(@app.shop) {
    expect @app.shop.now < 20_000
    @app.beat()
  }

  _ = @screen()
}
