// The short names that people type, for seasons, regions, providers and backups.
import unicode

pub type Label = Text where is_label(it), "must be 1 to 64 bytes of printable text"

fn is_label(text: Str) -> Bool {
  text.size <= 64
    and not unicode.trim(text).is_empty()
    and not text.char_list().any(char => char.is_unsafe_to_print())
}

// Labels with the same key name the same thing, whatever their case or the spaces around them.
pub fn key(label: Str) -> Text { unicode.name_key(label) }

pub fn are_distinct(labels: [Label]) -> Bool {
  Set.of(labels.map(label => key(label))).size == labels.size
}

expect is_label("AT&T") and is_label("x".repeat(64))
expect not is_label(each("", " ", "a\nb", "x".repeat(65)))
expect are_distinct(["North", "South"]) and not are_distinct(["North", " north"])
