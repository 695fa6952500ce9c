// The terms that a table's claims use: what each player is sent, and what has become of the seats,
// the game and its ending.
part of game_table

// What a player has yet to be sent. With no client, that's nothing, whatever they're told.
spec fn Player.mail(self) -> Mail {
  if @client is some(client) { client.outbox.mail() } else { Mail { text: [], is_last: true } }
}

// All else that there is to a player.
data Sitter { name: Name, seat_code: Text?, id: ClientId?, last_left: MonotonicTime }

spec fn GameTable.sitters(self) -> [Sitter] {
  @players.map(player => Sitter {
    name: player.name,
    seat_code: player.seat_code,
    id: player.client?.id,
    last_left: player.last_left,
  })
}

// Nothing has changed but the players' mail.
spec fn GameTable.only_heard_since(self, before: GameTable) -> Bool {
  identical(self, GameTable { ..before, players: @players })
    and @players.size == before.players.size
    and @sitters() == before.sitters()
}

// One seat has been sent these lines, and nobody else has been sent anything.
spec fn GameTable.has_told(self, before: GameTable, seat: Seat, lines: Str) -> Bool {
  @only_heard_since(before) and every at, player in before.players {
    @players[at].mail() == if at == seat { player.mail().plus(lines) } else { player.mail() }
  }
}

spec fn GameTable.has_announced(self, before: GameTable, lines: Str) -> Bool {
  @only_heard_since(before)
    and every at, player in before.players { @players[at].mail() == player.mail().plus(lines) }
}

// Apart from the mail, only this seat has changed.
spec fn GameTable.has_reseated(self, before: GameTable, seat: Int, sitter: Sitter) -> Bool {
  identical(self, GameTable { ..before, players: @players })
    and 0 <= seat < before.players.size
    and @sitters() == before.sitters().with_item_at(seat, sitter)
}

spec fn GameTable.has_quit(self, before: GameTable, seat: Seat) -> Bool {
  sitter = before.sitters().get(seat) else return false
  @has_reseated(before, seat, Sitter { ..sitter, seat_code: none })
    and every at, player in before.players {
      farewell = Mail { ..player.mail().plus("Goodbye."), is_last: true }
      @players[at].mail() == if at == seat { farewell } else { player.mail() }
    }
}

spec fn GameTable.has_boasted(
  self,
  before: GameTable,
  seat: Seat,
  clip: Clip,
  boasted: Strength,
) -> Bool {
  current = before.game else return false
  after = current.after_boast(seat, clip, boasted) else return false
  line = narration.boast_line(before.names(), seat, clip, boasted)
  @has_announced(GameTable { ..before, game: after }, line)
}

spec fn GameTable.has_called(self, before: GameTable, seat: Seat, clip: Clip) -> Bool {
  current = before.game else return false
  called = current.after_call(seat, clip) else return false
  line = narration.call_line(before.names(), called.call)
  @has_announced(GameTable { ..before, game: called.game }, line)
}

// All that has happened is `begin_game` with a new game, which is where Twins.deal starts from.
spec fn GameTable.has_begun(self, before: GameTable, seat: Seat, now: MonotonicTime) -> Bool {
  @game is some(begun)
    and not begun.is_over()
    and identical(self, before.after_beginning(seat, Game(begun.players, begun.strengths), now))
}

// A seat's mail once a turn has begun. Only the seat to play gets a view, which is its own.
spec fn mail_at_turn(
  mail: Mail,
  seat: Int,
  names: [Text],
  current: Game,
  turn_time: Duration,
) -> Mail {
  heard = mail.plus(narration.turn_line(names, current.seen_by(none)))
  to_play = current.seat_to_play()
  if seat != to_play { return heard }
  heard.plus(turn_prompt(names, current.seen_by(to_play), to_play, turn_time))
}

// What a play that's accepted does to a table. The table only drops a game that's over, and then
// this says nothing of the mail.
spec fn GameTable.has_played(
  self,
  before: GameTable,
  seat: Seat,
  play: Play,
  now: MonotonicTime,
) -> Bool {
  opaque
  current = before.game else return false
  played = current.after(seat, play) else return false
  after = @game else return played.game.is_over()
  names = before.names()
  report =
    narration.play_report(names, current.seen_by(none), play, after.seen_by(none), played.outcome)
  turn_began = if after.has_added_clip { before.turn_began } else { now }
  identical(after, played.game)
    and @only_heard_since(GameTable { ..before, game: after, turn_began })
    and every at, player in before.players {
      heard = player.mail().plus(report)
      @players[at].mail()
        == if not after.has_added_clip {
          mail_at_turn(heard, at, names, after, @turn_time)
        } else if at == seat {
          heard.plus(still_your_turn)
        } else {
          heard
        }
    }
}

// There's an ending just when a game has ended, and it's for the codes that worked until then.
spec fn GameTable.has_given_any_ending(
  self,
  before: GameTable,
  ending: Ending?,
  now: MonotonicTime,
) -> Bool {
  has_ended = before.game is not none and @game is none
  given = ending else return not has_ended
  has_ended and given.table_name == before.name and given.at == now and every code: Text {
    given.codes.has(code) == before.players.any(player => player.seat_code == code)
  }
}

// A claim can't call a method that edits, so these two make the edit on a copy.
fn GameTable.after_announcing(self, lines: Str) -> GameTable {
  var table = copy self
  table.announce(lines)
  table
}

fn GameTable.after_beginning(self, seat: Seat, dealt: Game, now: MonotonicTime) -> GameTable {
  var table = copy self
  table.begin_game(seat, dealt, now)
  table
}
