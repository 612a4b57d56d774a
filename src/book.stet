// The record book, and how it's written down.
import json { Json }
import ./city { Sun }
import ./contest { Ribbons }

// What one parade scored, or a sun's two records, which may come from different parades.
pub data Score { applause: Size, ribbons: Ribbons }

pub const no_score = Score { applause: 0, ribbons: 0 }

pub fn Score.best_of(self, other: Score) -> Score {
  Score { applause: max(@applause, other.applause), ribbons: max(@ribbons, other.ribbons) }
}

// No field has a default, so that another program's `{}` isn't taken for a book and replaced.
pub data Book { morning: Score, midday: Score, evening: Score }

pub Book is Json { is_saved = true }

const blank = Book { morning: no_score, midday: no_score, evening: no_score }

pub fn Book.records(self, sun: Sun) -> Score {
  match sun {
    :morning => @morning
    :midday => @midday
    :evening => @evening
  }
}

pub fn Book.after(self, sun: Sun, score: Score) -> Book {
  match sun {
    :morning => Book { ..self, morning: @morning.best_of(score) }
    :midday => Book { ..self, midday: @midday.best_of(score) }
    :evening => Book { ..self, evening: @evening.best_of(score) }
  }
}

pub fn Book.encode(self) -> List<u8> { json.encode(self).into_bytes() }

// Returns none if this isn't a record book. A missing file reads as an empty one.
pub fn decode(contents: [u8]) -> Book? {
  if contents.is_empty() { return blank }
  json.decode_saved<Book>(contents) catch _ { return none }
}
