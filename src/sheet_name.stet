// Where a sheet is saved, and what the screen calls it. Both come from one path, so they agree.
import system { Setting }

pub type SheetName {
  pub readonly path: Path,
  pub readonly given: Setting,  // the name that she opened, which its versions keep
}
  claim is_allowed(@path, @given)

// Whether a path is the name that she opened, or one name in the same folder.
pub spec fn is_allowed(path: Path, given: Setting) -> Bool {
  path == path_of(given) or is_in_folder(path.bytes, path_of(given.parent_folder()).bytes)
}

// "\0" is the invalid path, which names no file.
spec fn is_in_folder(path: [u8], folder: [u8]) -> Bool {
  names = system.components_of(path)
  path == "\0"
    or (path.starts_with("/") == folder.starts_with("/")
      and names.last() is some(name)
      and name != ".."
      and names == system.components_of(folder) + [name])
}

pub fn path_of(given: Setting) -> Path { "{given}" }

pub fn SheetName.new(given: Setting) -> SheetName {
  claim identical(result.given, given) and result.path == path_of(given)

  SheetName { path: path_of(given), given }
}

pub fn SheetName.title(self) -> Text {
  shown = @path.display()
  if @given.starts_with("./") { shown } else { shown.trim_prefix("./") }
}

// It's none if the path can only be a folder's, as "jobs/.." is.
pub fn SheetName.next_version(self) -> SheetName? {
  claim if result is some(version) { identical(version.given, @given) }

  name = system.decode_file_name((try @path.name()).bytes)
  prove not name.has('/')
  next = next_name(name)
  folder = path_of(@given.parent_folder())
  SheetName { ..self, path: try folder.inside(next) }
}

fn next_name(name: Str) -> Text {
  claim if not name.has('/') { not result.has('/') }

  (stem, ending) = match name.find_last('.') {
    some(dot) if dot > 0 => (name[..dot], name[dot..])
    else => (name, "")
  }

  (base, after_dash) = stem.cut_last('-')
  match after_dash?.strip_prefix("v") {
    some(number) if is_number(number) => "{base}-v{plus_one(number)}{ending}"
    else => "{stem}-v2{ending}"
  }
}

fn is_number(text: Str) -> Bool {
  not text.is_empty() and text.bytes.all(byte => byte.is_digit())
}

// This carries by hand, since a name can have more digits than an Int.
fn plus_one(digits: Str) -> Text {
  claim if is_number(digits) { not result.has('/') }

  at = digits.bytes.find_last_where(digit => digit != '9') else return "1{"0".repeat(digits.size)}"
  "{digits[..at]}{Char(digits[at] + 1)}{"0".repeat(digits.size - at - 1)}"
}
