// What ribbons, medals and records look like, on each screen that shows them.
import extra/tui { Color, Run }
import ./book { Score, no_score }
import ./city { Sun }
import ./contest { Medal, Parts }
import ./costume { Part }
import ./lettering { badge, ink }
import ./palette
import ./records { Standing }

pub fn ribbon_look(part: Part, held: Parts) -> (Text, Color) {
  if held.has(part) { ("★", palette.sequins(part)) } else { ("☆", palette.faint) }
}

pub fn medal_badge(medal: Medal) -> Run { badge("{medal.name} medal", palette.metal(medal)) }

// The line about one sun's records, for the title and the map.
pub fn record_line(sun: Sun, standing: Standing) -> List<Run> {
  match standing {
    :kept(was, now) => both_records(sun, was, now)
    :not_saved(was) => [ink("Records weren't saved. ", palette.pain)] + both_records(sun, was, was)
    :unreadable => [
      ink("Records can't be kept: the file can't be read as a record book", palette.pain),
    ]
    :no_folder => [ink("Records can't be kept: the book's folder is missing", palette.pain)]
    :no_home => [
      ink("Records can't be kept: there's no home folder. Try --records FILE", palette.pain),
    ]
  }
}

fn both_records(sun: Sun, was: Score, now: Score) -> List<Run> {
  heading = if now == no_score { "No {sun.name} records yet: " } else { "The {sun.name} records: " }
  [ink(heading, palette.faint)]
    + record("{now.applause} applause", is_new: now.applause > was.applause)
    + [ink(" · ")]
    + record(now.ribbons.with_noun("ribbon", "ribbons"), is_new: now.ribbons > was.ribbons)
}

fn record(text: Str, is_new: Bool) -> List<Run> {
  if not is_new { return [ink(text)] }
  [ink("{text} "), badge("NEW RECORD", palette.delight)]
}
