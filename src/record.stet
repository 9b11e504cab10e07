// A record is one description of a paper, as it entered the index. Several may describe one work.
import error
import json { Json }

// A record's number inside the service. Records are numbered from 0, in the order that they arrive.
// One that's withdrawn from the draft may leave a gap.
pub type RecordId = Size

// The name that a curator gives a record, such as a DOI. It's how the API refers to the record.
pub type RecordKey = Text
  where is_key(it),
    "must be 1 to 200 ASCII characters without spaces, and begin with a letter or a digit"

fn is_key(text: Str) -> Bool {
  first = text.get(0) else return false
  (first.is_letter() or first.is_digit())
    and text.size <= 200
    and text.bytes.all(byte => byte is '!'..='~')
}

pub type Kind = manuscript | article | reference
pub Kind is Json

pub type Title = Text where not it.is_blank() and it.size <= 2_000, "must be 1 to 2,000 bytes"
pub type Author = Text where not it.is_blank() and it.size <= 300, "must be 1 to 300 bytes"
pub type Year = Int where 1 <= it <= 9_999

pub data Record {
  key: RecordKey,
  kind: Kind,
  title: Title,  // as it was entered. State.title_after has the corrected one.
  authors: List<Author>,
  year: Year?,
  cites: List<RecordId>,
}

// A record without its lists, which can be thousands of times as large, or its title, which depends
// on the edition.
pub data Heading { key: RecordKey, kind: Kind, year: Year? }

pub fn Record.heading(self) -> Heading { Heading { key: @key, kind: @kind, year: @year } }

// The error for a request whose `field` has a key that no record has.
pub fn unknown_record(field: Str) -> error.Error {
  error.with_field(error.bad_request("no record has this key", code: "unknown_record"), field)
}

expect is_key("10.1000/xyz(1)") and is_key("a".repeat(200))
expect not is_key(each("", "..", "a b", "é", "a".repeat(201)))
