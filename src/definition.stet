// A category's definition, as managers write it and as it's stored.
import json { Json }

pub type Name = Text where 1 <= it.char_count() <= 80

// A category's id.
pub type Slug = Text where is_slug(it), "must be 1 to 60 of a-z, 0-9, _ and -"

fn is_slug(text: Str) -> Bool {
  1 <= text.size <= 60 and text.bytes.all(byte => byte is 'a'..='z' | '0'..='9' | '_' | '-')
}

pub data Definition is Json { name: Name }
