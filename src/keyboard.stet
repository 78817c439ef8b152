// Where each key is, and so which keys a finger can land on by mistake.

pub type KeyId = index of Keyboard.caps

// Lengths are in hundredths of an ordinary key, whose height is the same as its width.
pub const key_width = 100

pub data Cap { name: Text, row: Size, left: Size, right: Size } where left < right
pub data Keyboard { caps: List<Cap> = [] }

// Meeting at a corner is enough, so that a key on a square keypad has all eight neighbors.
fn Cap.touches(self, other: Cap) -> Bool {
  (@row - other.row).abs() <= 1 and @left <= other.right and other.left <= @right
}

pub fn Keyboard.keys(self) -> List<KeyId> { List.filled_by(@caps.size, at => KeyId(at)) }

pub fn Keyboard.find(self, name: Str) -> KeyId? {
  KeyId(try @caps.find_where(cap => cap.name == name))
}

pub fn Keyboard.name(self, key: KeyId) -> Str { @caps[key].name }

// Writes a sequence of keys as a definition file does.
pub fn Keyboard.spell(self, keys: [KeyId]) -> Text { keys.map(key => @name(key)).join(" ") }

// Two keys are neighbors unless a row or some space lies between them.
pub spec fn Keyboard.are_neighbors(self, key: KeyId, other: KeyId) -> Bool {
  a = @caps.get(Int(key)) else return false
  b = @caps.get(Int(other)) else return false
  key != other and a.row - 1 <= b.row <= a.row + 1 and max(a.left, b.left) <= min(a.right, b.right)
}

pub fn Keyboard.neighbors(self, key: KeyId) -> List<KeyId> {
  claim every other: KeyId { result.has(other) == @are_neighbors(key, other) }

  @keys().filter(other => other != key and @caps[key].touches(@caps[other]))
}

// The distance between the middles of two keys, in ordinary keys.
pub fn Keyboard.distance(self, from: KeyId, to: KeyId) -> F64 {
  a = @caps[from]
  b = @caps[to]
  across = F64(a.left + a.right - b.left - b.right) / F64(2 * key_width)
  down = F64(a.row - b.row)
  (across * across + down * down).sqrt()
}
