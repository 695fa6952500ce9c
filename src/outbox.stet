// What a client has yet to be sent. Only its own task writes to its socket, so a slow reader
// doesn't hold up the table.

// A client that falls further behind than this is disconnected. It has to hold all that four rivals
// can say at once, which is about 380 KB. Each can send `pace.line_burst` messages, of
// `talk.max_line_size` bytes, and those grow as they're put into lines of `chat.max_line_size`.
// bursts.tests works that out, and fails if it leaves less than 64 KiB to spare.
pub const max_size = 448 << 10

// If `is_last` is set, the connection ends after `text`.
pub data Outbox { text: Text = "", is_last: Bool = false }

// An outbox as claims see it, with no limit on the size of its text.
pub spec data Mail { text: List<u8>, is_last: Bool }

pub spec fn Outbox.mail(self) -> Mail { Mail { text: @text.bytes, is_last: @is_last } }

pub spec fn Mail.plus(self, lines: Str) -> Mail {
  opaque
  if @is_last { return self }
  is_last = @text.size + lines.size >= max_size
  Mail { text: @text + if is_last { "You fell too far behind.\n" } else { "{lines}\n" }, is_last }
}

pub fn Outbox.add(edit self, lines: Str) {
  claim @mail() == (old self).mail().plus(lines)

  if @is_last { return }
  @is_last = @text.size + lines.size >= max_size
  @text.add(if @is_last { "You fell too far behind.\n" } else { "{lines}\n" })
}

pub fn Outbox.close(edit self, last_line: Str) {
  @add(last_line)
  @is_last = true
}

test "an outbox that isn't emptied is closed, and stops growing" {
  var outbox = Outbox {}
  for _ in 0..500 { outbox.add("x".repeat(1023)) }
  expect outbox.is_last
  expect outbox.text == "{"x".repeat(1023)}\n".repeat(448) + "You fell too far behind.\n"
}
