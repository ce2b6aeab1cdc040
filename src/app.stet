// The state of the interface, and what the player can do to it.
import ./town { Town }

pub type App { pub readonly town: Town }

pub fn App.new() -> App {
  App { town: Town.parse("..H.. ..... B=..#") catch _ { panic("the map is valid") } }
}
