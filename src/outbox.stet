// What a client has yet to be sent. Only its own task writes to its socket, so a slow reader
// doesn't hold up the table.

pub const max_size = 64 << 10  // A client that falls further behind than this is disconnected.

// If `is_last` is set, the connection ends after `text`.
pub data Outbox { text: Text = "", is_last: Bool = false }

pub fn Outbox.add(edit self, lines: Str) {
  if @is_last { return }
  @is_last = @text.size + lines.size >= max_size
  @text.add(if @is_last { "You fell too far behind.\n" } else { "{lines}\n" })
}

pub fn Outbox.close(edit self, last_line: Str) {
  @add(last_line)
  @is_last = true
}

test "an outbox that isn't emptied is closed, and stops growing" {
  var outbox = Outbox {}
  for _ in 0..100 { outbox.add("x".repeat(1023)) }
  expect outbox.is_last
  expect outbox.text == "{"x".repeat(1023)}\n".repeat(64) + "You fell too far behind.\n"
}
