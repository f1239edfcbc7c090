// The rules that both fonts share: letters_font, for `t`, and wording_font, for `w`.
import unicode

// Of a capital, in millimeters.
pub const min_height = 7
pub const max_height = 199

// What can be cut, besides a space. Each font's tables list just these, as its claim says.
pub fn has(char: Char) -> Bool {
  char is 'A'..='Z' | 'Æ' | 'Œ' | 'Ø' | 'Ł' | '0'..='9'
    or char is '&' | '+' | '-' | '/' | '.' | ',' | ':' | '·' | '!' | '?' | '\'' | '’'
    or char is '\u{300}'..='\u{304}' | '\u{306}'..='\u{308}' | '\u{30a}' | '\u{30c}'  // above
    or char is '\u{327}' | '\u{328}'                                                  // below
}

// The capitals, with each accent as a character that follows its letter.
pub fn spelled(text: Str) -> Text { unicode.nfd(unicode.upper(text)) }

pub fn can_cut(text: Str) -> Bool { spelled(text).chars.all(char => char == ' ' or has(char)) }
