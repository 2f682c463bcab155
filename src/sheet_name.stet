// Where a sheet is saved, and what the screen calls it. Both come from one path, so they agree.
import system { Setting }

pub type SheetName {
  pub readonly path: Path,
  folder: Path,     // where all of its versions go
  shows_dot: Bool,  // whether she began the name with "./"
}

pub fn SheetName.new(given: Setting) -> SheetName {
  SheetName {
    path: "{given}",
    folder: "{given.parent_folder()}",
    shows_dot: given.starts_with("./"),
  }
}

pub fn SheetName.title(self) -> Text {
  shown = @path.display()
  if @shows_dot { shown } else { shown.trim_prefix("./") }
}

// It's none if the path can only be a folder's, as "jobs/.." is.
pub fn SheetName.next_version(self) -> SheetName? {
  name = try @path.name()
  SheetName { ..self, path: try @folder.inside(next_name(system.decode_file_name(name.bytes))) }
}

fn next_name(name: Str) -> Text {
  (stem, ending) = match name.find_last('.') {
    some(dot) if dot > 0 => (name[..dot], name[dot..])
    else => (name, "")
  }

  (base, after_dash) = stem.cut_last('-')
  match after_dash?.strip_prefix("v") {
    some(number) if is_number(number) => "{base}-v{plus_one(number)}{ending}"
    else => "{stem}-v2{ending}"
  }
}

fn is_number(text: Str) -> Bool {
  not text.is_empty() and text.bytes.all(byte => byte.is_digit())
}

// This carries by hand, since a name can have more digits than an Int.
fn plus_one(digits: Str) -> Text {
  at = digits.bytes.find_last_where(digit => digit != '9') else return "1{"0".repeat(digits.size)}"
  "{digits[..at]}{Char(digits[at] + 1)}{"0".repeat(digits.size - at - 1)}"
}
