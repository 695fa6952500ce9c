// One table: who sits at it, the game that they're playing, and what each of them is told.
import codec
import sha256
import ./command { Command, Name }
import ./game { Game, Play, PlayerCount }
import ./help
import ./narration
import ./outbox { Outbox }
import ./picture
import ./piece { Clip, Seat, max_players }
import ./strengths { Strength, Strengths }

const rejoin_time = 20s  // how long each turn waits for a player who was cut off

pub type ClientId = distinct Int

data Client { id: ClientId, outbox: Outbox = Outbox {} }

// A player who leaves during a game keeps their seat until it ends, with no client. A seat shows
// its secrets, so it takes `seat_code` to return to it. Quitting gives that up.
data Player { name: Name, client: Client?, seat_code: Text? }

pub type GameTable {
  name: Name,
  turn_time: Duration,
  players: List<Player> = [],
  game: Game? = none,  // none between games
  turn_began: MonotonicTime? = none,
}

pub table Refusal | message: Str {
  name_taken      | "Someone at that table has that name."
  table_full      | "That table is full. Try another: join NAME TABLE"
  table_busy      | "That table is in the middle of a game. Try another: join NAME TABLE"
  no_such_seat    | "No seat there has that code. To take a new one, type: join NAME"
  bad_command     | "That isn't a command. For examples, type: help"
  already_started | "The game has already started."
  too_few_players | "A game needs at least two players."
  no_game         | "No game is being played. To begin one, type: start"
}

pub fn GameTable.new(name: Name, turn_time: Duration) -> GameTable { GameTable { name, turn_time } }

pub fn GameTable.is_deserted(self) -> Bool { @players.all(player => player.client is none) }

pub fn GameTable.seat_of(self, id: ClientId) -> Seat? {
  Seat(try @players.find_where(player => player.client?.id == id))
}

pub fn GameTable.join(edit self, name: Name, id: ClientId) {
  // Nobody can guess a seat code, since it's 16 random bytes that were drawn just for it.
  claim if succeeds {
    any Random.bytes(size) returned drawn {
      size == 16 and @players.last()?.seat_code == codec.hex(drawn)
    }
  }

  if @game is not none { fail Refusal.table_busy }
  if @players.any(player => player.name == name) { fail Refusal.name_taken }
  if @players.size >= max_players { fail Refusal.table_full }
  code = codec.hex(Random.bytes(16))
  @players.push(Player { name, client: Client { id }, seat_code: code })
  @announce("{name} sits down at table {@name}. Here now: {@names().join(", ")}.")
  @tell(@players.size - 1, "If you're cut off in a game, type: rejoin {@name} {code}")
  @tell(@players.size - 1, "Once everyone is here, type: start")
}

// This replaces any client that the seat has, since a dead connection takes minutes to notice.
pub fn GameTable.rejoin(edit self, code: Str, id: ClientId) {
  // A seat only changes hands for its own code, and that code always works.
  claim succeeds == (old @players).any(player => player.seat_code == code)
  claim @players.size == old @players.size
  claim every seat, player in old @players {
    @players[seat].client?.id == player.client?.id or player.seat_code == code
  }

  seat = @players.find_where(player => player.has_code(code)) else fail Refusal.no_such_seat
  @players[seat].client = Client { id }
  @announce("{@players[seat].name} is back.")
  if @game is not none { @look(seat) }
}

fn Player.has_code(self, code: Str) -> Bool {
  @seat_code is some(own) and sha256.constant_time_eq(own, code)
}

pub fn GameTable.leave(edit self, seat: Seat) {
  @players[seat].client = none
  @announce("{@players[seat].name} has left.")
  if @game is none { @free_empty_seats() }
}

fn GameTable.free_empty_seats(edit self) { @players.retain(player => player.client is not none) }

pub fn GameTable.run(edit self, seat: Seat, line: Str) {
  if line.is_blank() { return }
  request = command.parse(line, seat) else return @refuse(seat, Refusal.bad_command.message)
  @obey(seat, request) catch failure {
    match failure {
      Refusal(reason) => @refuse(seat, reason.message)
      game.Refusal(reason) => @refuse(seat, reason.message)
    }
  }
}

fn GameTable.obey(edit self, seat: Seat, request: Command) {
  match request {
    :start => @start(seat)
    :play(play) => @play(seat, play)
    :boast(clip, boasted) => @boast(seat, clip, boasted)
    :look => @look(seat)
    :say(text) => @announce("<{@players[seat].name}> {text}")
    :help => @tell(seat, help.commands)
    :rules => @tell(seat, help.rules)
    :quit => @quit(seat)
  }
}

fn GameTable.look(edit self, seat: Seat) {
  seen = (@game else fail Refusal.no_game).seen_by(seat)
  view = picture.draw(seen, @names(), seat)
  turn = narration.turn_line(@names(), seen)
  @tell(seat, "{narration.round_heading(seen)}\n{view}\n{turn}")
}

fn GameTable.quit(edit self, seat: Seat) {
  @players[seat].seat_code = none
  if edit @players[seat].client is some(client) { client.outbox.close("Goodbye.") }
}

fn GameTable.start(edit self, seat: Seat) {
  // Each game has a fresh deal, so the last one's ending says nothing about it.
  claim if succeeds {
    last Strengths.random returned dealt
      and @game is some(begun)
      and identical(begun.strengths, dealt)
  }

  if @game is not none { fail Refusal.already_started }
  players = PlayerCount.of(@players.size) else fail Refusal.too_few_players
  dealt = Game(players, Strengths.random())
  heading = narration.round_heading(dealt.seen_by(none))
  @announce("{@players[seat].name} starts the game.\n{heading}")
  @game = dealt
  @begin_turn()
}

fn GameTable.play(edit self, seat: Seat, play: Play) {
  var after = @game else fail Refusal.no_game
  before = after.seen_by(none)
  outcome = after.play(seat, play)
  @announce(narration.play_report(@names(), before, play, after.seen_by(none), outcome))

  @game = after
  if after.is_over() {
    @game = none
    @free_empty_seats()
  } else if after.has_added_clip {
    @tell(seat, "Still your turn: hang a charm, move a branch or pass.")
  } else {
    @begin_turn()
  }
}

fn GameTable.boast(edit self, seat: Seat, clip: Clip, boasted: Strength) {
  edit current = @game else fail Refusal.no_game
  current.boast(seat, clip, boasted)
  @announce("{@players[seat].name} boasts that {clip.label()}'s strength is {boasted}.")
}

fn GameTable.begin_turn(edit self) {
  current = @game else panic("turns only begin during a game")
  seat = current.seat_to_play()
  view = picture.draw(current.seen_by(seat), @names(), seat)
  @announce(narration.turn_line(@names(), current.seen_by(none)))
  @tell(
    seat,
    "\n{view}\nYour turn ({@turn_time}): you may hook a clip, and then hang, move or pass.",
  )
  @turn_began = Clock.monotonic()
}

fn Player.time_allowed(self, turn_time: Duration) -> Duration {
  if @seat_code is none { return 0s }
  if @client is none { min(turn_time, rejoin_time) } else { turn_time }
}

// The seat to play, if its time is up.
pub fn GameTable.late_seat(self, now: MonotonicTime) -> Seat? {
  seat = (try @game).seat_to_play()
  allowed = @players[seat].time_allowed(@turn_time)
  if now - (try @turn_began) >= allowed { seat } else { none }
}

pub fn GameTable.pass_if_late(edit self, now: MonotonicTime) {
  seat = @late_seat(now) else return
  reason = if @players[seat].client is none { "is away" } else { "is out of time" }
  @announce("{@players[seat].name} {reason}.")
  @play(seat, :pass) catch _ { panic("the seat to play can always pass") }
}

pub fn GameTable.has_output(self, seat: Seat) -> Bool {
  @players[seat].client is some(client) and client.outbox.text != ""
}

pub fn GameTable.take_output(edit self, seat: Seat) -> Outbox {
  edit client = @players[seat].client else panic("only a client asks for output")
  replace(edit client.outbox, Outbox {})
}

fn GameTable.tell(edit self, seat: Seat, lines: Str) {
  if edit @players[seat].client is some(client) { client.outbox.add(lines) }
}

fn GameTable.refuse(edit self, seat: Seat, reason: Str) { @tell(seat, "! {reason}") }

fn GameTable.announce(edit self, lines: Str) {
  for seat in 0..@players.size { @tell(seat, lines) }
}

fn GameTable.names(self) -> List<Text> { @players.map(player => player.name) }
