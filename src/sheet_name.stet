// Where a sheet is saved, and what the screen calls it. Both come from one path, so they agree.
import system { Setting }

pub type SheetName { pub readonly path: Path }

pub fn SheetName.new(given: Setting) -> SheetName { SheetName { path: "{given}" } }

pub fn SheetName.title(self) -> Text { @path.display() }
