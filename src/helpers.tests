// Sheets for tests.
import ./sheet { Sheet }

// Reads rows of # and dots, with spaces or line breaks between them.
pub fn drawn(picture: Str) -> Sheet {
  Sheet.from_lines(picture.words().map(row => copy row)) else panic("that isn't a sheet")
}
