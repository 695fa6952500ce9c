// How the latest games ended, for players who were cut off. These are kept apart from the tables,
// so they hold no seat, name or waiting place.
import sha256
import shared_state { Table, Visitor }
import ./command { Name }

const keep_time = 5m
const max_kept = 1000

// What a table read when its game ended, and the seat codes that still worked then.
pub data Ending { table_name: Name, codes: List<Text>, text: Text, at: MonotonicTime }

// They're numbered in order. One whose time is up stays until it's pushed out, but is never found.
pub type Endings { kept: Table<Int, Ending> = Table(), added: Size = 0 }
  // Just the latest 1,000 are kept.
  claim every number: Int {
    @kept.has(number) == (max(@added - 1000, 0) <= number < @added)
  }

pub fn Endings.new() -> Endings { Endings {} }

pub fn Endings.visit(edit self, edit visitor: Visitor) { @kept.visit(edit visitor) }

pub fn Endings.add(edit self, take ending: Ending) {
  // It becomes the latest, and the others that are kept stay as they were.
  claim @added == old @added + 1 and @kept.get(old @added) == ending
  claim every number in @added - 1000..old @added { @kept.get(number) == (old @kept).get(number) }

  @kept.remove(@added - max_kept)
  @kept.put(@added, ending)
  @added += 1
}

pub fn Endings.find(self, table_name: Str, code: Str, now: MonotonicTime) -> Text? {
  // A code gets the latest ending that it may read, if there is one, and no other.
  claim if result is some(text) {
    any number in 0..@added {
      @may_read(number, table_name, code, now)
        and @kept.get(number)?.text == text
        and every later in number + 1..@added { not @may_read(later, table_name, code, now) }
    }
  } else {
    every number: Int { not @may_read(number, table_name, code, now) }
  }

  for number in reverse max(@added - max_kept, 0)..@added {
    ending = @kept.at(number)
    if ending.table_name == table_name
        and now - ending.at < keep_time
        and ending.codes.any(own => sha256.constant_time_eq(own, code)) {
      return ending.text
    }
  }

  none
}

spec fn Endings.may_read(
  self,
  number: Int,
  table_name: Str,
  code: Str,
  now: MonotonicTime,
) -> Bool {
  @kept.get(number) is some(ending)
    and ending.table_name == table_name
    and ending.codes.has(code)
    and now - ending.at < 5m
}
