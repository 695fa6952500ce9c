// Parses the lines that clients send. Upper and lower case are the same, except in chat.
import ./chain { Holder }
import ./game { Play }
import ./piece { Charm, Clip, Piece, Seat }
import ./strengths { Strength }

pub const max_name_size = 16
const default_table = "main"

// The name of a player or a table. Others see it, so it mustn't be able to pass for a message.
pub type Name = Text
  where 1 <= it.size <= max_name_size and it.bytes.all(byte => byte is 'a'..='z' | '0'..='9')

// What a client can ask for before it has a seat.
pub type DoorCommand =
  | join(name: Name, table_name: Name)
  | rejoin(table_name: Name, code: Text)
  | help
  | rules
  | quit

// What a seated player can ask for.
pub type Command =
  | start
  | play(Play)
  | boast(Clip, Strength)
  | call(Clip)
  | look
  | forecast
  | say(Text)
  | help
  | rules
  | quit

pub fn parse_at_door(line: Str) -> DoorCommand? {
  lowered = line.lower_ascii()
  match lowered.words().list() {
    ["join", name] => :join(try Name.of(name), default_table)
    ["join", name, table_name] => :join(try Name.of(name), try Name.of(table_name))
    ["rejoin", table_name, code] => :rejoin(try Name.of(table_name), code)
    ["help"] => :help
    ["rules"] => :rules
    ["quit"] => :quit
    else => none
  }
}

pub fn parse(line: Str, seat: Seat) -> Command? {
  lowered = line.lower_ascii()
  match lowered.words().list() {
    ["start"] => :start
    ["pass"] => :play(:pass)
    ["boast", label, grams] =>
      :boast(try Clip.from_label(label), try Strength.of(try grams.to_int()))
    ["call", label] => :call(try Clip.from_label(label))
    ["look"] => :look
    ["forecast"] => :forecast
    ["say", _, ..] => :say(try printable(line.trim()["say".size..].trim()))
    ["help"] => :help
    ["rules"] => :rules
    ["quit"] => :quit
    [verb, what, where_to] | [verb, what, "on" | "onto" | "to", where_to] =>
      :play(try parse_play(verb, try parse_piece(what, seat), try parse_holder(where_to)))
    else => none
  }
}

fn parse_play(verb: Str, played: Piece, holder: Holder) -> Play? {
  match verb {
    "hook" | "hang" => :add(played, holder)
    "move" => :move(played, holder)
    else => none
  }
}

// A charm's name means the speaker's own.
fn parse_piece(word: Str, seat: Seat) -> Piece? {
  if Charm.from_name(word) is some(kind) { return :charm(seat, kind) }
  :clip(try Clip.from_label(word))
}

fn parse_holder(word: Str) -> Holder? {
  if word == "magnet" { :magnet } else { :clip(try Clip.from_label(word)) }
}

// With a control character, chat could redraw a terminal, and pass for the server's own words.
fn printable(text: Str) -> Text? {
  if text.char_list().any(char => char.is_unsafe_to_print()) { none } else { text }
}
