// The rules that each router follows. A router holds at most one copy of the source's update, and
// whenever it takes a new one, it sends that to all of its neighbors, the sender included.
import ./numbering { Number, Scheme }

// Time is counted in ticks, and a run's first is 1.
pub type Tick = Int where 0 <= it <= 1 << 32

// A flush lasts for a quarter of this, which has to be at least a tick.
pub type Lifetime = Tick where it >= 4

pub data Update {
  number: Number,
  news: Size,  // which edition of the source's news it carries. Routers can't tell which is later.
  issued_at: Tick,  // stands for an age that grows by one each tick, even in a queue
  is_flush: Bool = false,  // withdraws the update that has this number
}

// The source knows its own latest news, whatever copy it holds.
pub type Role = relay | source(news: Size)

pub data Rules { scheme: Scheme, lifetime: Lifetime }

pub fn Rules.beats(self, challenger: Update, holder: Update) -> Bool {
  claim if @scheme is not :plain { result == @scheme.beats(challenger.number, holder.number) }
  claim if @scheme is :plain {
    result == ((challenger.number, challenger.is_flush) > (holder.number, holder.is_flush))
  }

  if @scheme is :plain and challenger.number == holder.number {
    challenger.is_flush and not holder.is_flush
  } else {
    @scheme.beats(challenger.number, holder.number)
  }
}

pub fn Rules.has_expired(self, update: Update, now: Tick) -> Bool {
  // Only plain numbers age, and only a flush dies before its lifetime is up.
  claim if @scheme is not :plain { not result }
  claim if @scheme is :plain and not update.is_flush {
    result == (update.issued_at + @lifetime <= now)
  }

  lifetime = if update.is_flush { @lifetime / 4 } else { @lifetime }
  @scheme is :plain and now - update.issued_at >= lifetime
}

pub fn Rules.refresh_interval(self) -> Tick { @lifetime / 2 }

// Whether the source has to issue an update although it has no news: because it holds none, or so
// that the one it holds never ages out.
pub fn Rules.is_issue_due(self, held: Update?, now: Tick) -> Bool {
  update = held else return true
  @scheme is :plain and now - update.issued_at >= @refresh_interval()
}

// The source's next update after `last`. If the numbers have run out, that's a flush, and then
// there's none until the flush has expired and the source can start again.
pub fn Rules.issue(self, last: Update?, news: Size, now: Tick) -> Update? {
  claim if last is some(earlier) and result is some(update) { @beats(update, earlier) }

  earlier = last else return Update { number: @scheme.first(), news, issued_at: now }
  if @scheme.after(earlier.number) is some(number) {
    return Update { number, news, issued_at: now }
  }

  if earlier.is_flush { return none }
  Update { number: earlier.number, news, issued_at: now, is_flush: true }
}

// What a router holds and floods after reading `arrival`, or none if it just drops it.
pub fn Rules.react(self, role: Role, held: Update?, arrival: Update, now: Tick) -> Update? {
  claim if held is some(old_copy) and result is some(new_copy) { @beats(new_copy, old_copy) }
  claim (result is none)
    == (@has_expired(arrival, now) or (held is some(old_copy) and not @beats(arrival, old_copy)))

  if @has_expired(arrival, now) { return none }
  own = held else return arrival
  if not @beats(arrival, own) { return none }

  // On a straight run, nothing can honestly be ahead of the source. So the arrival is damaged or
  // from before a reboot, and the source overtakes it. On a circle it has no such certainty.
  if role is :source(news) and not @scheme.is_on_circle(own.number) {
    return @issue(arrival, news, now) else arrival
  }

  arrival
}

// Flushes don't let a circle in either.
pub proof fn plain_updates_form_no_circle(rules: Rules, chain: [Update]) {
  require rules.scheme is :plain and chain.size > 0
  require every i in 1..chain.size { rules.beats(chain[i], chain[i - 1]) }

  claim not rules.beats(chain[0], chain[chain.size - 1])
}
