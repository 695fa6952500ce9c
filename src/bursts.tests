// The most that rivals can say at once, worked out from the limits that it depends on. test/run.py
// works it out in the same way.
import ./chat
import ./command { Name }
import ./outbox
import ./pace
import ./piece { max_players }
import ./talk

// A line that a player types, without its line break, and how many lines of chat it becomes.
pub data Message { typed: List<u8>, lines_heard: Int }

// Each invalid byte becomes the three of U+FFFD. Every word is then just too long for a line of
// chat, and takes two.
pub fn largest_message(speaker: Name) -> Message {
  room = chat.max_line_size - "<{speaker}> ".size
  word = concat([" ", List.filled(room / "\u{fffd}".size + 1, u8(0xff))])
  words = (talk.max_line_size - "say".size) / word.size
  Message { typed: concat(["say", List.filled(words, word).join("")]), lines_heard: 2 * words }
}

pub fn Message.repeat(self, times: Size) -> List<u8> {
  List.filled(times, concat([@typed, "\n"])).join("")
}

test "an outbox holds all the rivals' largest bursts, with 64 KiB to spare" {
  speaker = "a".repeat(command.max_name_size)
  message = largest_message(speaker)
  some(:say(text)) = command.parse(message.typed.utf8_lossy(), 0) else panic("it isn't chat")
  lines = chat.lines(speaker, text)
  expect lines.size == message.lines_heard

  bursts = (max_players - 1) * pace.line_burst * lines.sum(line => line.size + "\n".size)
  expect outbox.max_size - bursts >= 64 << 10
}
