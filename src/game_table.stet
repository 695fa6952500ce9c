// One table: who sits at it, and what each of them is told.
import ./command { Command, Name }
import ./outbox { Outbox }
import ./piece { max_players }

pub type ClientId = distinct Int

data Player { name: Name, client: ClientId, outbox: Outbox = Outbox {} }

pub type GameTable { name: Name, players: List<Player> = [] }

pub table Refusal | message: Str {
  name_taken      | "Someone at that table has that name."
  table_full      | "That table is full. Try another: join NAME TABLE"
}

pub fn GameTable.new(name: Name) -> GameTable { GameTable { name } }

pub fn GameTable.is_deserted(self) -> Bool { @players.is_empty() }

pub fn GameTable.seat_of(self, client: ClientId) -> Int? {
  @players.find_where(player => player.client == client)
}

pub fn GameTable.join(edit self, name: Name, client: ClientId) {
  if @players.any(player => player.name == name) { fail Refusal.name_taken }
  if @players.size >= max_players { fail Refusal.table_full }
  @players.push(Player { name, client })
  @announce("{name} sits down at table {@name}. Here now: {@names().join(", ")}.")
}

pub fn GameTable.leave(edit self, seat: Int) {
  player = @players.remove(seat)
  @announce("{player.name} has left.")
}

pub fn GameTable.run(edit self, seat: Int, command: Command) {
  match command {
    :say(text) => @announce("<{@players[seat].name}> {text}")
    :quit => @players[seat].outbox.close("Goodbye.")
  }
}

pub fn GameTable.has_output(self, seat: Int) -> Bool { @players[seat].outbox.text != "" }

pub fn GameTable.take_output(edit self, seat: Int) -> Outbox {
  replace(edit @players[seat].outbox, Outbox {})
}

pub fn GameTable.tell(edit self, seat: Int, lines: Str) { @players[seat].outbox.add(lines) }

fn GameTable.announce(edit self, lines: Str) {
  for seat in 0..@players.size { @tell(seat, lines) }
}

fn GameTable.names(self) -> List<Text> { @players.map(player => player.name) }
