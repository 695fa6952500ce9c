// One table: who sits at it, the game that they're playing, and what each of them is told.
part table_secrecy, table_terms

import codec
import sha256
import ./chat
import ./command { Command, Name }
import ./endings { Ending }
import ./game { Game, Play, PlayerCount }
import ./help
import ./narration
import ./outbox { Mail, Outbox }
import ./picture
import ./piece { Clip, Seat, max_players }
import ./strengths { Deal, Strength, Strengths }

const rejoin_time = 20s  // how long each turn waits for a player who was cut off
const still_your_turn = "Still your turn: hang a charm, move a branch or pass."

pub type ClientId = distinct Int

data Client { id: ClientId, outbox: Outbox = Outbox {} }

// A player who leaves during a game keeps their seat until it ends, with no client. A seat shows
// its secrets, so it takes `seat_code` to return to it. Quitting gives that up.
data Player {
  name: Name,
  client: Client?,
  seat_code: Text?,
  last_left: MonotonicTime = MonotonicTime.distant_past(),
}

pub type GameTable {
  name: Name,
  turn_time: Duration,
  players: List<Player> = [],
  game: Game? = none,  // none between games
  turn_began: MonotonicTime? = none,
}

pub table Refusal | message: Str {
  name_taken      | "Someone at that table has that name."
  table_full      | "That table is full. Try another: join NAME TABLE"
  table_busy      | "That table is in the middle of a game. Try another: join NAME TABLE"
  table_waiting   | "That table's game is waiting for its players. Rejoin, or try another: join NAME TABLE"
  no_such_seat    | "No seat there has that code. To take a new one, type: join NAME"
  too_soon        | "That seat has changed hands too often. Try again in a second."
  bad_command     | "That isn't a command. For examples, type: help"
  already_started | "The game has already started."
  too_few_players | "A game needs at least two players."
  no_game         | "No game is being played. To begin one, type: start"
}

pub fn GameTable.new(name: Name, turn_time: Duration) -> GameTable { GameTable { name, turn_time } }

pub fn GameTable.is_deserted(self) -> Bool { @players.all(player => player.client is none) }

// Everyone has left a game, and someone can still return. It stands still until they do.
pub fn GameTable.is_waiting(self) -> Bool {
  @game is not none and @is_deserted() and @players.any(player => player.seat_code is not none)
}

pub spec fn GameTable.can_be_rejoined(self) -> Bool {
  @game is not none and @players.any(player => player.seat_code is not none)
}

pub fn GameTable.seat_of(self, id: ClientId) -> Seat? {
  // A client only acts as, and reads as, the seat that it holds.
  claim if result is some(seat) { @players.get(seat)?.client?.id == id }

  Seat(try @players.find_where(player => player.client?.id == id))
}

pub fn GameTable.join(edit self, name: Name, id: ClientId) {
  // Nobody can guess a seat code, since it's 16 random bytes that were drawn just for it.
  claim if succeeds {
    any Random.bytes(size) returned drawn {
      size == 16 and @players.last()?.seat_code == codec.hex(drawn)
    }
  }

  // Nobody joins a game that has begun.
  claim if succeeds { old @game is none }

  if @is_waiting() { fail Refusal.table_waiting }
  if @game is not none { fail Refusal.table_busy }
  if @players.any(player => player.name == name) { fail Refusal.name_taken }
  if @players.size >= max_players { fail Refusal.table_full }
  code = codec.hex(Random.bytes(16))
  @players.push(Player { name, client: Client { id }, seat_code: code })
  @announce("{name} sits down at table {@name}. Here now: {@names().join(", ")}.")
  @tell(@players.size - 1, "If you're cut off in a game, type: rejoin {@name} {code}")
  @tell(@players.size - 1, "Once everyone is here, type: start")
}

// This replaces any client that the seat has, since a dead connection takes minutes to notice.
// Between games, the player is told `last_ending`, if their code has one.
pub fn GameTable.rejoin(
  edit self,
  code: Str,
  id: ClientId,
  now: MonotonicTime,
  last_ending: Text?,
) {
  // A seat only changes hands for its own code, and that code always works.
  claim succeeds == (old @players).any(player => player.seat_code == code)
  claim @players.size == old @players.size
  claim every seat, player in old @players {
    @players[seat].client?.id == player.client?.id or player.seat_code == code
  }

  // The game is as it was left, and a return buys no time while anyone else is connected.
  claim identical(@game, old @game)
  claim if (old @players).any(player => player.client is not none) {
    @turn_began == old @turn_began
  }

  // The view that's shown is that seat's.
  claim before GameTable.look(_, viewer) { (old self).seat_with_code(code) == viewer }

  // In a game, the table hears of the return, that seat gets its view, and nobody gets an ending.
  claim if (old self).seat_with_code(code) is some(seat) and old @game is some(current) {
    news = "{(old self).sitters()[seat].name} is back."
    view = overview((old self).names(), current.seen_by(seat), seat)
    every at, player in old @players {
      @players[at].mail()
        == if at == seat {
          Outbox {}.mail().plus(news).plus(view)
        } else {
          player.mail().plus(news)
        }
    }
  }

  claim if (old self).seat_with_code(code) is some(seat) {
    turn_began = if (old self).is_waiting() { now } else { old @turn_began }
    sitter = Sitter { ..(old self).sitters()[seat], id }
    @has_reseated(GameTable { ..old self, turn_began }, seat, sitter)
  } else {
    identical(self, old self)
  }

  seat = @seat_with_code(code) else fail Refusal.no_such_seat
  if @is_waiting() { @turn_began = now }
  @players[seat].client = Client { id }
  @announce("{@players[seat].name} is back.")
  if @game is not none { @look(seat) } else if last_ending is some(text) { @tell(seat, text) }
}

pub fn GameTable.has_seat_for(self, code: Str) -> Bool { @seat_with_code(code) is not none }

fn GameTable.seat_with_code(self, code: Str) -> Int? {
  claim result == @sitters().find_where(sitter => sitter.seat_code == code)

  @players.find_where(player => player.has_code(code))
}

fn Player.has_code(self, code: Str) -> Bool {
  @seat_code is some(own) and sha256.constant_time_eq(own, code)
}

pub fn GameTable.leave(edit self, seat: Seat, now: MonotonicTime) {
  // Leaving a game changes neither the game, the turn's clock nor anyone's seat code.
  claim if old @game is not none {
    @has_reseated(old self, seat, Sitter { ..(old self).sitters()[seat], id: none, last_left: now })
  }

  @players[seat].client = none
  @players[seat].last_left = now
  @announce("{@players[seat].name} has left.")
  if @game is none { @free_empty_seats() }
}

fn GameTable.free_empty_seats(edit self) { @players.retain(player => player.client is not none) }

// Returns the game's ending, if this line ends it.
pub fn GameTable.run(edit self, seat: Seat, line: Str, now: MonotonicTime) -> Ending? {
  claim @has_given_any_ending(old self, result, now)

  // A line that starts a game does nothing more, so the proof of secrecy covers all that's sent.
  claim if old @game is none and @game is not none { @has_begun(old self, seat, now) }

  // The lobby relies on this, since it only looks for a deserted table when someone leaves.
  claim if not (old self).is_deserted() { not @is_deserted() }

  // Asking for a forecast changes neither the game, the turn's clock nor what anyone else reads.
  claim if command.parse(line, seat) is some(:forecast) {
    @only_heard_since(old self)
      and every at, player in old @players { at == seat or @players[at].mail() == player.mail() }
  }

  // All that anyone reads of chat is its lines, under the sender's name and with nothing between.
  claim if command.parse(line, seat) is some(:say(text)) {
    @has_announced(old self, chat.lines((old @players)[seat].name, text).join("\n"))
  }

  request = command.parse(line, seat) else {
    @refuse(seat, help.hint_for(line, seat) else Refusal.bad_command.message)
    return none
  }

  @obey(seat, request, now) catch failure {
    match failure {
      Refusal(reason) => @refuse(seat, reason.message)
      game.Refusal(reason) => @refuse(seat, reason.message)
    }

    none
  }
}

fn GameTable.obey(edit self, seat: Seat, request: Command, now: MonotonicTime) -> Ending? {
  match request {
    :start => @start(seat, now)
    :play(play) => return @play(seat, play, now)
    :boast(clip, boasted) => @boast(seat, clip, boasted)
    :call(clip) => @call_bluff(seat, clip)
    :look => @look(seat)
    :forecast => @forecast(seat)
    :say(text) => @announce(chat.lines(@players[seat].name, text).join("\n"))
    :help => @tell(seat, help.commands)
    :rules => @tell(seat, help.rules)
    :quit => @quit(seat)
  }

  none
}

fn GameTable.look(edit self, seat: Seat) {
  // Only that seat gets its view.
  claim if old @game is some(current) {
    succeeds and @has_told(old self, seat, overview(@names(), current.seen_by(seat), seat))
  } else {
    fails and identical(self, old self)
  }

  current = @game else fail Refusal.no_game
  @tell(seat, overview(@names(), current.seen_by(seat), seat))
}

fn overview(names: [Text], seen: Game, seat: Seat) -> Text {
  view = picture.draw(seen, names, seat)
  "{narration.round_heading(seen)}\n{view}\n{narration.turn_line(names, seen)}"
}

fn GameTable.forecast(edit self, seat: Seat) {
  // Only that seat reads it, and it's written from their view.
  claim if old @game is some(current) {
    succeeds and @has_told(old self, seat, picture.forecast(current.seen_by(seat), @names(), seat))
  } else {
    fails and identical(self, old self)
  }

  current = @game else fail Refusal.no_game
  @tell(seat, picture.forecast(current.seen_by(seat), @names(), seat))
}

fn GameTable.quit(edit self, seat: Seat) {
  claim @has_quit(old self, seat)

  @players[seat].seat_code = none
  if edit @players[seat].client is some(client) { client.outbox.close("Goodbye.") }
}

fn GameTable.start(edit self, seat: Seat, now: MonotonicTime) {
  // Each game has a fresh deal, so the last one's ending says nothing about it.
  claim if succeeds {
    last Strengths.random returned dealt
      and @game is some(begun)
      and identical(begun.strengths, dealt)
  }

  claim if succeeds { @has_begun(old self, seat, now) } else { identical(self, old self) }
  claim if old @game is not none { fails Refusal(reason) and reason == :already_started }

  claim @is_deserted() == (old self).is_deserted()

  if @game is not none { fail Refusal.already_started }
  players = PlayerCount.of(@players.size) else fail Refusal.too_few_players
  @begin_game(seat, Game(players, Strengths.random()), now)
}

fn GameTable.begin_game(edit self, seat: Seat, take dealt: Game, now: MonotonicTime) {
  heading = narration.round_heading(dealt.seen_by(none))
  @announce("{@players[seat].name} starts the game.\n{heading}")
  @game = dealt
  @begin_turn(now)
}

fn GameTable.play(edit self, seat: Seat, play: Play, now: MonotonicTime) -> Ending? {
  // The table's game changes just as that seat's play changes it, or not at all if it's refused.
  claim if fails { identical(self, old self) }
  claim if old @game is some(current) {
    if current.refusal(seat, play) is some(reason) {
      fails game.Refusal(given) and given == reason
    } else {
      succeeds and @has_played(old self, seat, play, now)
    }
  }

  claim @is_deserted() == (old self).is_deserted()
  claim if succeeds { @has_given_any_ending(old self, result, now) }

  // An ending is only written from a game that's over, as this play left it.
  claim if succeeds and result is some(ending) {
    old @game is some(current)
      and current.after(seat, play) is some(played)
      and played.game.is_over()
      and ending.text
        == narration.ending((old self).names(), played.game.seen_by(none), played.outcome)
  }

  var after = @game else fail Refusal.no_game
  before = after.seen_by(none)
  outcome = after.play(seat, play)
  seen = after.seen_by(none)
  report = narration.play_report(@names(), before, play, seen, outcome)

  @game = after
  if after.is_over() {
    ending = narration.ending(@names(), seen, outcome)
    @announce("{report}\n{ending}\nTo play again, type: start")
    return @end_game(ending, now)
  }

  @announce(report)
  if after.has_added_clip { @tell(seat, still_your_turn) } else { @begin_turn(now) }
  none
}

fn GameTable.end_game(edit self, take text: Text, now: MonotonicTime) -> Ending {
  proved require @game is not none
  claim @game is none and @is_deserted() == (old self).is_deserted()
  claim @has_given_any_ending(old self, result, now) and result.text == text

  codes = @players.filter_map(player => player.seat_code)
  @game = none
  @free_empty_seats()
  Ending { table_name: @name, codes, text, at: now }
}

fn GameTable.boast(edit self, seat: Seat, clip: Clip, boasted: Strength) {
  claim if fails { identical(self, old self) }
  claim if old @game is some(before) {
    if before.refusal_to_boast(seat, clip) is some(reason) {
      fails game.Refusal(given) and given == reason
    } else {
      succeeds and @has_boasted(old self, seat, clip, boasted)
    }
  }

  edit current = @game else fail Refusal.no_game
  current.boast(seat, clip, boasted)
  @announce(narration.boast_line(@names(), seat, clip, boasted))
}

fn GameTable.call_bluff(edit self, seat: Seat, clip: Clip) {
  // The whole table hears of it, and the turn's clock runs on.
  claim if fails { identical(self, old self) }
  claim if old @game is some(before) {
    if before.refusal_to_call(seat, clip) is some(reason) {
      fails game.Refusal(given) and given == reason
    } else {
      succeeds and @has_called(old self, seat, clip)
    }
  }

  edit current = @game else fail Refusal.no_game
  call = current.call_bluff(seat, clip)
  @announce(narration.call_line(@names(), call))
}

fn GameTable.begin_turn(edit self, now: MonotonicTime) {
  // Only the player whose turn it is gets their view.
  claim @only_heard_since(GameTable { ..old self, turn_began: now })
  claim @game is some(current) and every seat, player in old @players {
    @players[seat].mail() == mail_at_turn(player.mail(), seat, @names(), current, @turn_time)
  }

  current = @game else panic("turns only begin during a game")
  seat = current.seat_to_play()
  prompt = turn_prompt(@names(), current.seen_by(seat), seat, @turn_time)
  @announce(narration.turn_line(@names(), current.seen_by(none)))
  @tell(seat, prompt)
  @turn_began = now
}

fn turn_prompt(names: [Text], seen: Game, seat: Seat, turn_time: Duration) -> Text {
  view = picture.draw(seen, names, seat)
  "\n{view}\nYour turn ({turn_time}): you may hook a clip, and then hang, move or pass."
}

fn Player.time_allowed(self, turn_began: MonotonicTime, turn_time: Duration) -> Duration {
  if @seat_code is none { return 0s }
  if @client is not none { return turn_time }
  min(turn_time, max(@last_left, turn_began) - turn_began + rejoin_time)
}

// The seat to play, if its time is up.
pub fn GameTable.late_seat(self, now: MonotonicTime) -> Seat? {
  // While anyone is connected, no turn outlasts the turn time.
  claim if @players.any(player => player.client is not none)
      and @game is some(current)
      and @turn_began is some(began)
      and now >= began
      and now - began >= @turn_time {
    result == current.seat_to_play()
  }

  // It only ends sooner for a player who has quit, or has been away for 20 seconds of it.
  claim if result is some(late) and @turn_began is some(began) and now - began < @turn_time {
    player = @players[late]
    player.seat_code is none
      or (player.client is none and now - began >= 20s and now - player.last_left >= 20s)
  }

  // Nobody is late while all are away and one of them can still return.
  claim if @players.all(player => player.client is none)
      and @players.any(player => player.seat_code is not none) {
    result is none
  }

  if @is_waiting() { return none }
  seat = (try @game).seat_to_play()
  began = try @turn_began
  if now - began >= @players[seat].time_allowed(began, @turn_time) { seat } else { none }
}

// Returns the game's ending, if this pass ends it.
pub fn GameTable.pass_if_late(edit self, now: MonotonicTime) -> Ending? {
  claim @has_given_any_ending(old self, result, now)

  // All that it does is say why, and pass for the seat that's late.
  claim if (old self).late_seat(now) is some(seat) {
    @has_played((old self).after_announcing((old @players)[seat].excuse()), seat, :pass, now)
  } else {
    identical(self, old self)
  }

  claim @is_deserted() == (old self).is_deserted()

  seat = try @late_seat(now)
  @announce(@players[seat].excuse())
  @play(seat, :pass, now) catch _ { panic("the seat to play can always pass") }
}

fn Player.excuse(self) -> Text {
  "{@name} {if @client is none { "is away" } else { "is out of time" }}."
}

pub fn GameTable.has_output(self, seat: Seat) -> Bool {
  @players[seat].client is some(client) and client.outbox.text != ""
}

pub fn GameTable.take_output(edit self, seat: Seat) -> Outbox {
  edit client = @players[seat].client else panic("only a client asks for output")
  replace(edit client.outbox, Outbox {})
}

fn Player.tell(edit self, lines: Str) {
  if edit @client is some(client) { client.outbox.add(lines) }
}

fn GameTable.tell(edit self, seat: Seat, lines: Str) {
  claim @has_told(old self, seat, lines)

  @players[seat].tell(lines)
}

fn GameTable.refuse(edit self, seat: Seat, reason: Str) { @tell(seat, "! {reason}") }

fn GameTable.announce(edit self, lines: Str) {
  claim @has_announced(old self, lines)

  for edit player in @players { player.tell(lines) }
}

fn GameTable.names(self) -> List<Text> {
  claim result == @sitters().map(sitter => sitter.name)

  @players.map(player => player.name)
}
