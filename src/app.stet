// The state of the interface, and what the player can do to it.
import ./levels
import ./zoo { Zoo }

pub type App { pub readonly zoo: Zoo }

pub fn App.new() -> App { App { zoo: Zoo.new(levels.petting_corner.drawing) } }
