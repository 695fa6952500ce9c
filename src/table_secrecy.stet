// Proves that a clip's strength stays secret until it opens or the game ends.
//
// Take two tables whose games differ only in that strength, and let the same things happen at both.
// For as long as the clip is closed and the game goes on, anyone but its owner is sent the same
// text. Nothing calls this code. Give Twins a method for each new pub method of GameTable.
part of game_table

pub type Twins { a: GameTable, b: GameTable, secret: Clip, viewer: Seat }
  // Whatever happens, the viewer still can't tell them apart.
  claim every method except [deal] {
    @secret == old @secret
      and @viewer == old @viewer
      and if (old self).look_alike() and @is_still_secret() { @look_alike() }
  }

  // Only a play can end the secret, by opening the clip or by taking the last turn.
  claim every method except [run, pass_if_late] { @is_still_secret() }

// All is the same but the secret, and the mail of players other than the viewer.
spec fn Twins.look_alike(self) -> Bool {
  @a.game is some(one)
    and @b.game is some(two)
    and one.differs_only_in(two, @secret)
    and @a.name == @b.name
    and @a.turn_time == @b.turn_time
    and @a.turn_began == @b.turn_began
    and @a.sitters() == @b.sitters()
    and @viewer != @secret.owner
    and @viewer < @a.players.size
    and @a.players[@viewer].mail() == @b.players[@viewer].mail()
}

spec fn Twins.is_still_secret(self) -> Bool {
  @a.game is some(one)
    and one.strengths.is_secret(@secret)
    and @b.game is some(two)
    and two.strengths.is_secret(@secret)
}

// They look alike from the start, in any two deals that differ in just that strength.
pub fn Twins.deal(
  edit self,
  seat: Seat,
  players: PlayerCount,
  one: Deal,
  two: Deal,
  now: MonotonicTime,
) {
  proved require identical(@a, @b) and @viewer != @secret.owner and @viewer < @a.players.size
  proved require Strengths(one).differs_only_in(Strengths(two), @secret)
  claim @look_alike()

  first = Game(players, Strengths(one))
  second = Game(players, Strengths(two))
  proof same_views(first, second, @secret, @viewer)
  @a.begin_game(seat, first, now)
  @b.begin_game(seat, second, now)
}

// Anyone types anything.
pub fn Twins.run(edit self, seat: Seat, line: Str, now: MonotonicTime) {
  proved require @look_alike()
  claim if command.parse(line, seat) is not some(:play(_)) { @is_still_secret() }

  spec before = self
  proof same_table_views(self)
  proof if command.parse(line, seat) is some(:boast(clip, boasted))
      and @a.game is some(one)
      and @b.game is some(two) {
    game.boasting_keeps_secret(one, two, @secret, seat, clip, boasted)
  }

  proof if command.parse(line, seat) is some(:call(clip))
      and @a.game is some(one)
      and @b.game is some(two) {
    game.calling_keeps_secret(one, two, @secret, seat, clip)
  }

  _ = @a.run(seat, line, now)
  _ = @b.run(seat, line, now)
  proof if command.parse(line, seat) is some(:play(play)) {
    plays_alike(before, self, seat, play, now)
  }

  // The search is much shorter if these commands are taken one at a time.
  prove if command.parse(line, seat) is none { @look_alike() }
  prove if command.parse(line, seat) is some(:look) { @look_alike() }
  prove if command.parse(line, seat) is some(:forecast) { @look_alike() }
  prove if command.parse(line, seat) is some(:say(_)) { @look_alike() }
  prove if command.parse(line, seat) is some(:help | :rules) { @look_alike() }
  prove if command.parse(line, seat) is some(:boast(_, _)) { @look_alike() }
  prove if command.parse(line, seat) is some(:call(_)) { @look_alike() }
}

pub fn Twins.pass_if_late(edit self, now: MonotonicTime) {
  proved require @look_alike()

  proof same_table_views(self)
  prove @a.late_seat(now) == @b.late_seat(now)
  spec before = self
  _ = @a.pass_if_late(now)
  _ = @b.pass_if_late(now)
  proof if before.a.late_seat(now) is some(seat) {
    excuse = before.a.players[seat].excuse()
    prove before.b.players[seat].excuse() == excuse
    a = before.a.after_announcing(excuse)
    b = before.b.after_announcing(excuse)
    plays_alike(Twins { ..before, a, b }, self, seat, :pass, now)
  }
}

// Someone at the door gets the same answer from both tables, here and in `rejoin`.
pub fn Twins.join(edit self, name: Name, id: ClientId) -> (Refusal?, Refusal?) fails nothing {
  proved require @look_alike()
  claim result.0 == result.1

  (refusal_of(() => @a.join(name, id)), refusal_of(() => @b.join(name, id)))
}

// Earlier games needn't have ended alike, since no ending is shown during a game.
pub fn Twins.rejoin(
  edit self,
  code: Str,
  id: ClientId,
  now: MonotonicTime,
  one: Text?,
  two: Text?,
) -> (Refusal?, Refusal?) fails nothing {
  proved require @look_alike()
  claim result.0 == result.1

  proof same_table_views(self)
  (refusal_of(() => @a.rejoin(code, id, now, one)), refusal_of(() => @b.rejoin(code, id, now, two)))
}

pub fn Twins.leave(edit self, seat: Seat, now: MonotonicTime) {
  proved require @look_alike()

  @a.leave(seat, now)
  @b.leave(seat, now)
}

// This is the text that goes to the seat's connection.
pub fn Twins.take_output(edit self, seat: Seat) -> (Outbox, Outbox) {
  proved require @look_alike()
  claim if seat == @viewer { result.0 == result.1 }

  (@a.take_output(seat), @b.take_output(seat))
}

// The lobby's other questions get the same answers.
pub proof fn twins_answer_alike(twins: Twins, id: ClientId, code: Str, now: MonotonicTime) {
  require twins.look_alike()

  claim twins.a.seat_of(id) == twins.b.seat_of(id)
  claim twins.a.has_seat_for(code) == twins.b.has_seat_for(code)
  claim twins.a.has_output(twins.viewer) == twins.b.has_output(twins.viewer)
  claim twins.a.is_deserted() == twins.b.is_deserted()
  claim twins.a.can_be_rejoined() == twins.b.can_be_rejoined()
  claim twins.a.is_waiting() == twins.b.is_waiting()
  claim twins.a.late_seat(now) == twins.b.late_seat(now)
}

fn refusal_of(act: fn() fails Refusal) -> Refusal? {
  act() catch refusal { return refusal }
  none
}

// The rest are lemmas.
spec fn are_seen_alike(one: Game, two: Game, viewer: Seat) -> Bool {
  identical(one.seen_by(none), two.seen_by(none))
    and identical(one.seen_by(viewer), two.seen_by(viewer))
    and one.seat_to_play() == two.seat_to_play()
    and one.has_added_clip == two.has_added_clip
    and not one.is_over()
    and not two.is_over()
}

proof fn same_views(one: Game, two: Game, secret: Clip, viewer: Seat) {
  require one.differs_only_in(two, secret) and viewer != secret.owner

  claim are_seen_alike(one, two, viewer)

  game.views_keep_secret(one, two, secret, none)    // what's announced
  game.views_keep_secret(one, two, secret, viewer)  // what's drawn for the viewer
}

proof fn same_table_views(twins: Twins) {
  require twins.look_alike()

  claim twins.a.game is some(one)
    and twins.b.game is some(two)
    and are_seen_alike(one, two, twins.viewer)

  if twins.a.game is some(one) and twins.b.game is some(two) {
    same_views(one, two, twins.secret, twins.viewer)
  }
}

proof fn same_play(twins: Twins, seat: Seat, play: Play) {
  require twins.look_alike()

  claim twins.a.game is some(one)
    and twins.b.game is some(two)
    and one.refusal(seat, play) == two.refusal(seat, play)
  claim if twins.a.game is some(a)
      and twins.b.game is some(b)
      and a.after(seat, play) is some(one)
      and b.after(seat, play) is some(two)
      and one.game.strengths.is_secret(twins.secret)
      and two.game.strengths.is_secret(twins.secret) {
    one.game.differs_only_in(two.game, twins.secret)
      and one.outcome == two.outcome
      and are_seen_alike(one.game, two.game, twins.viewer)
  }

  if twins.a.game is some(a) and twins.b.game is some(b) {
    game.playing_keeps_secret(a, b, twins.secret, seat, play)
    if a.after(seat, play) is some(one)
        and b.after(seat, play) is some(two)
        and one.game.differs_only_in(two.game, twins.secret) {
      same_views(one.game, two.game, twins.secret, twins.viewer)
    }
  }
}

proof fn plays_alike(before: Twins, after: Twins, seat: Seat, play: Play, now: MonotonicTime) {
  require before.look_alike() and after.secret == before.secret and after.viewer == before.viewer

  claim before.a.game is some(one)
    and before.b.game is some(two)
    and one.refusal(seat, play) == two.refusal(seat, play)
  claim if after.a.has_played(before.a, seat, play, now)
      and after.b.has_played(before.b, seat, play, now)
      and after.is_still_secret() {
    after.look_alike()
  }

  same_table_views(before)
  same_play(before, seat, play)
  unfold after.a.has_played(before.a, seat, play, now)
  prove before.a.names() == before.b.names()
}
