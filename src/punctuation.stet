// The marks that sellers type, of which each kind has several characters.
import unicode

pub fn is_apostrophe(c: Char) -> Bool { c is '\'' | '’' | '‘' | 'ʼ' | '`' | '´' }

pub fn is_slash(c: Char) -> Bool { c is '/' | '\\' | '\u{2044}' | '\u{2215}' | '\u{ff0f}' }

// Tildes and minus signs count too, since they're typed in place of one.
pub fn is_dash(c: Char) -> Bool {
  unicode.category(c) is :dash_punctuation
    or c is '~' | '\u{2053}' | '\u{207b}' | '\u{208b}' | '\u{2212}'
}

pub fn with_spaces_for_dashes(text: Str) -> Text {
  Text.from_chars(text.chars.map(c => if is_dash(c) { ' ' } else { c }))
}
