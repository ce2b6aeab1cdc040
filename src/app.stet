// The state of the interface, and what the player can do to it.
import ./grid { Direction }
import ./position { Position }
import ./town { Town }

pub type App { pub readonly town: Town, pub readonly position: Position }

pub fn App.new() -> App {
  streets = Town.parse("..H.. ..... B=..#") catch _ { panic("the map is valid") }
  App { town: streets, position: Position.start(streets, 3) }
}

pub fn App.step(edit self, direction: Direction) {
  if @position.after(@town, direction) is some(next) { @position = next }
}
