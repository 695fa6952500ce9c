// How fast each seat at a table may give the others something to read. Without this, one player
// could overflow a rival's outbox, and cut them off.
import rate_limit { Bucket, BucketLimit, Decision }
import ./piece { Seat, max_players }

// Every rival's burst has to fit in `outbox.max_size` at once.
pub const line_burst = 40

const line_limit: BucketLimit = BucketLimit { n: 5, per: 1s, burst: line_burst }
const arrival_limit: BucketLimit = BucketLimit { n: 1, per: 1s, burst: 10 }

// Anyone can get a new connection or a new name, so the allowances go with the seats. Arrivals have
// their own, or a backlog of lines on an old connection could keep its player from rejoining.
pub type Pace { lines: [Bucket; max_players], arrivals: [Bucket; max_players] }

pub fn Pace.new(now: MonotonicTime) -> Pace {
  Pace {
    lines: [Bucket.full(line_limit, now); max_players],
    arrivals: [Bucket.full(arrival_limit, now); max_players],
  }
}

pub fn Pace.take_line(edit self, seat: Seat, now: MonotonicTime) -> Decision {
  @lines[seat].try_take(line_limit, now)
}

pub fn Pace.take_arrival(edit self, seat: Seat, now: MonotonicTime) -> Decision {
  @arrivals[seat].try_take(arrival_limit, now)
}
