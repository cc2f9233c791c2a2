// The nation, its states, their towns and their polling places.

// Each region is a folder, and this is the longest name that Linux allows for one.
const max_name_bytes = 255

pub const name_rule =
  "1 to {max_name_bytes} bytes, with no slash, control character, leading dot or outer space"

pub type Name = Text where is_name(it)

fn is_name(text: Str) -> Bool {
  1 <= text.size <= max_name_bytes
    and text.trim() == text
    and not text.starts_with(".")
    and text.bytes.all(byte => byte != '/' and byte >= ' ' and byte != 0x7f)
}

// A Name lets in the control characters above ASCII, and a site may already have saved one. A new
// site's names have to pass this too.
pub fn is_printable(name: Name) -> Bool { not name.has_controls() }

const place_depth = 3

// The names that lead down to a region. The nation has none, and a polling place has three.
pub data Region { names: List<Name> } where names.size <= place_depth

pub fn nation() -> Region { Region { names: [] } }

// Reads a path such as Ohio/Dayton.
pub fn Region.parse(path: Str) -> Region? {
  var names = List<Name>()
  for part in path.split('/') { names.push(try Name.of(part)) }
  if names.size <= place_depth { Region { names } } else { none }
}

pub fn Region.is_place(self) -> Bool { @names.size == place_depth }

pub fn Region.child(self, name: Name) -> Region {
  require not @is_place()

  Region { names: @names + [name] }
}

// Returns the region above this one, and this one's name there. The nation has neither.
pub fn Region.parent_and_name(self) -> (Region, Name)? {
  name = try @names.last()
  (Region { names: copy @names[..@names.size - 1] }, name)
}

pub fn Region.title(self) -> Text {
  if @names.is_empty() { "Nation" } else { @names.join("/") }
}

test "a name can't leave its folder or hide in it" {
  expect Name.of(each("", ".", "..", ".a", "a/b", "a\nb", " a", "a ")) is none
  expect Name.of("a".repeat(256)) is none
  expect Name.of(each("St. Mary's, Ward 3", "Añasco", "7")) is not none
}
