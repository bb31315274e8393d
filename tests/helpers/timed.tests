// A conveyor with a clock, which does as README.md says. Its moves and recalls take time.

import random
import ../../sewing { Floor }

// Within one second, they happen in this order.
type Event = back(u64) | scan(u64, u32) | done(u32, List<u64>)

fn Event.rank(self) -> Int {
  match self {
    :back(_) => 0
    :scan(_, _) => 1
    :done(_, _) => 2
  }
}

// The least and the most seconds that a trip takes.
pub type Span = (Int, Int)

pub type Line {
  pub floor: Floor,
  // Each recall that the conveyor has acted on, in order.
  pub readonly recalled: List<u64> = [],
  pub readonly garments: Int = 0,
  stations: Int,
  move_seconds: Span,
  recall_seconds: Span,
  rng: random.Rng,
  now: Int = 0,
  events: List<(Int, Event)> = [],
}

// The floor's stations are numbered from 1.
pub fn Line.new(
  take floor: Floor,
  stations: Int,
  move_seconds: Span,
  recall_seconds: Span,
  seed: u64 = 0,
) -> Line {
  var line = Line { floor, stations, move_seconds, recall_seconds, rng: random.new(seed) }
  line.react()
  line
}

fn Line.schedule(edit self, span: Span, take event: Event) {
  @events.push((@now + span.0 + @rng.below(span.1 - span.0 + 1), event))
}

fn Line.is_leaving(self, tag: u64) -> Bool { @events.any(((_, event)) => event == :back(tag)) }

fn Line.is_sewing(self, station: u32) -> Bool {
  @events.any(((_, event)) => event is :done(at, _) and at == station)
}

// Does what's called for after any report. A bundle that's recalled on its way is never scanned in.
pub fn Line.react(edit self) {
  for tag in @floor.recalls() {
    if @is_leaving(tag) { continue }
    @recalled.push(tag)
    @events.retain(((_, event)) => not (event is :scan(it, _) and it == tag))
    @schedule(@recall_seconds, :back(tag))
  }

  for move in @floor.dispatch() { @schedule(@move_seconds, :scan(move.tag, move.station)) }
  for number in 1..=@stations {
    station = u32(number)
    job = @floor.next_job(station)
    expect not job.any(tag => @is_leaving(tag))
    if job.is_empty() or @is_sewing(station) { continue }
    @floor.start(station, job)
    @schedule((600, 600), :done(station, job))
    @react()
  }
}

pub fn Line.run_until(edit self, end: Int) {
  while @events.find_min_by(((time, event)) => (time, event.rank())) is some(at) {
    if @events[at].0 > end { break }
    (time, event) = @events.remove(at)
    @now = time
    match event {
      :back(tag) => @floor.withdraw(tag)
      :scan(tag, station) => @floor.arrive(tag, station)
      :done(station, tags) => @garments += @floor.finish(station, tags).count
    }

    @react()
  }

  @now = end
}

// Scraps all of a bundle that isn't in hand.
pub fn Line.scrap(edit self, tag: u64) {
  @floor.scrap(tag, 10)
  @events.retain(((_, event)) => not (event is :scan(it, _) | :back(it) and it == tag))
  @react()
}
