// The small values that the whole service shares. Each is checked where a request is read.
import time { Date }

// A fund's code, or a fund's own reference for one of its clients. An LEI fits. There are no lower
// case letters, so that one party can't have two spellings.
pub type Code = Text where is_code(it), "must be 1 to 20 capital letters, digits or hyphens"

fn is_code(text: Str) -> Bool {
  1 <= text.size <= 20 and text.bytes.all(byte => byte is 'A'..='Z' | '0'..='9' | '-')
}

pub type Name = Text where it.size <= 200 and not it.is_blank(), "must be 1 to 200 bytes of text"

pub type Country = Text where it.size == 2 and is_capitals(it), "must be two capital letters"

pub type Currency = Text where it.size == 3 and is_capitals(it), "must be three capital letters"

fn is_capitals(text: Str) -> Bool { text.bytes.all(byte => byte is 'A'..='Z') }

// Both days are included.
pub data Period { from: Date, through: Date } where from <= through

pub fn Period.starting(from: Date) -> Period {
  Period { from, through: Date { year: 9999, month: 12, day: 31 } }
}

pub fn Period.before(self, day: Date) -> Period {
  require @from < day
  claim result.from == @from and every date: Date { (date <= result.through) == (date < day) }

  Period { from: @from, through: day.plus_days(-1) else panic("`from` is an earlier day") }
}

pub fn Period.covers(self, date: Date) -> Bool { @from <= date <= @through }

pub fn Period.includes(self, other: Period) -> Bool {
  @from <= other.from and other.through <= @through
}

pub fn Period.overlaps(self, other: Period) -> Bool {
  @from <= other.through and other.from <= @through
}

// From the earlier start to the later end.
pub fn Period.joined(self, other: Period) -> Period {
  Period {
    from: if other.from < @from { other.from } else { @from },
    through: if other.through > @through { other.through } else { @through },
  }
}

test is_code {
  "ALPHA-1"               => true
  "5493001KJTIIGC8Y1R12"  => true
  "5493001KJTIIGC8Y1R123" => false
  "alpha"                 => false
  "A/B"                   => false
  ""                      => false
}
