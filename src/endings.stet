// How the latest games ended, for players who were cut off. These are kept apart from the tables,
// so they hold no seat, name or waiting place.
import sha256
import shared_state { Queue, Visitor }
import ./command { Name }

const keep_time = 5m
const max_kept = 1000

// What a table read when its game ended, and the seat codes that still worked then.
pub data Ending { table_name: Name, codes: List<Text>, text: Text, at: MonotonicTime }

// The oldest is first. One whose time is up stays until it's pushed out, but is never found.
pub type Endings { kept: Queue<Ending> = Queue() }

pub fn Endings.new() -> Endings { Endings {} }

pub fn Endings.visit(edit self, edit visitor: Visitor) { @kept.visit(edit visitor) }

pub fn Endings.add(edit self, take ending: Ending) {
  if @kept.size() >= max_kept { @kept.pop_front() }
  @kept.push_back(ending)
}

// The text of the latest ending that this code may read.
pub fn Endings.find(self, table_name: Str, code: Str, now: MonotonicTime) -> Text? {
  for index in reverse 0..@kept.size() {
    ending = @kept.get(index) else panic("the index is in range")
    if ending.table_name == table_name
        and now - ending.at < keep_time
        and ending.codes.any(own => sha256.constant_time_eq(own, code)) {
      return ending.text
    }
  }

  none
}
