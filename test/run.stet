// Types into the built program, PROGRAM, on a terminal of its own, and checks what it draws.
//
// Keep this to starting, a key or two and quitting. Test whole screens with a ui.Session.
import ./session { Session }

fn main() {
  var game = Session()
  game.send("\x1b[C\x1b[B")
  game.wait_for("at the bakery")
  game.send("\r")
  game.wait_for("Town 2")
  game.quit()
}
