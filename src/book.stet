// The record book, and how it's written down.
import json { Json }
import ./city { Sun }
import ./contest { Ribbons }

// What one parade scored, or a sun's two records, which may come from different parades.
pub data Score { applause: Size, ribbons: Ribbons }

pub const no_score = Score { applause: 0, ribbons: 0 }

pub fn Score.best_of(self, other: Score) -> Score {
  Score { applause: max(@applause, other.applause), ribbons: max(@ribbons, other.ribbons) }
}

// No field has a default, so that another program's `{}` isn't taken for a book and replaced.
pub data Book { morning: Score, midday: Score, evening: Score }

pub Book is Json { is_saved = true }

const blank = Book { morning: no_score, midday: no_score, evening: no_score }

pub fn Book.records(self, sun: Sun) -> Score {
  match sun {
    :morning => @morning
    :midday => @midday
    :evening => @evening
  }
}

pub fn Book.after(self, sun: Sun, score: Score) -> Book {
  // Each of this sun's records is the better of the two, and the other suns' stay as they were.
  claim every each_sun: Sun {
    (was, now) = (@records(each_sun), result.records(each_sun))
    if each_sun == sun {
      now.applause == max(was.applause, score.applause)
        and now.ribbons == max(was.ribbons, score.ribbons)
    } else {
      now == was
    }
  }

  match sun {
    :morning => Book { ..self, morning: @morning.best_of(score) }
    :midday => Book { ..self, midday: @midday.best_of(score) }
    :evening => Book { ..self, evening: @evening.best_of(score) }
  }
}

// No record in `was` is lower in `now`.
pub spec fn keeps_records(was: Book, now: Book) -> Bool {
  [(was.morning, now.morning), (was.midday, now.midday), (was.evening, now.evening)].all(
    ((before, after)) => after.applause >= before.applause and after.ribbons >= before.ribbons
  )
}

pub fn Book.encode(self) -> List<u8> {
  claim decode(result) == self

  json.encode(self).into_bytes()
}

// Returns none if this isn't a record book. A missing file reads as an empty one.
pub fn decode(contents: [u8]) -> Book? {
  // A file that looks empty in an editor is a book with no records.
  claim if every byte in contents { byte is ' ' | '\t' | '\n' | '\r' } { result == blank }

  if contents.all(byte => byte is ' ' | '\t' | '\n' | '\r') { return blank }
  json.decode_saved<Book>(contents) catch _ { return none }
}
