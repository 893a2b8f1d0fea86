// The names of people, shots and objects.
import unicode

// Names are compared exactly, so a stray space would silently make "hand " a second object.
pub type Name = Text
  where is_name(it), "must be 1 to 200 bytes, with no control characters and no space at either end"

fn is_name(text: Str) -> Bool {
  1 <= text.size <= 200
    and unicode.trim(text) == text
    and text.bytes.all(byte => byte >= ' ' and byte != 0x7f)
}

test is_name {
  "/set/ann/left hand" => true
  "tasse à café"       => true
  "x".repeat(200)      => true
  "x".repeat(201)      => false
  ""                   => false
  "hand "              => false
  "left\nhand"         => false
}
