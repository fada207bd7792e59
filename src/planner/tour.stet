// Chooses which sides to serve, and in what order. Corners are just positions in a table of
// distances here, and the tour takes the shortest way from each side to the next.
import /src/loops { Outing }

// The position of the walker's own corner.
pub const origin = 0

// A side that has mailboxes waiting. `twin` is the job on the other side of the same block.
pub data Job { from: Size, to: Size, metres: Int, waiting: Size, twin: Size? = none }

// One walk along a job's block, in the direction that it's taken. It may serve only some of the
// mailboxes.
pub data Pass { job: Size, from: Size, to: Size, flyers: Size }

// Which metres a tour saves on, for each flyer, as it picks its next side.
type Thrift = empty_metres | all_metres

// When tours are compared, an empty metre counts as this many. It was chosen by search.tests.
const empty_weight = 6

type Tour {
  thrift: Thrift,
  outing: Outing,
  jobs: [Job],
  distances: [List<Int>],
  is_picked: List<Bool>,
  added: List<Size> = [],  // the jobs, in the order that they were picked
  passes: List<Pass> = [],
  metres: Int = 0,
  flyers: Int = 0,
}

// A way to add a pass before the one at `gap`, which makes the tour `detour` metres longer.
data Insertion { pass: Pass, gap: Size, detour: Int }

// Saving only empty metres can spend the day on a long lane with two mailboxes, and saving all
// metres leaves more of them empty, so this tries both. Of equally good jobs, the earlier is
// chosen.
pub fn choose_passes(outing: Outing, jobs: [Job], distances: [List<Int>]) -> List<Pass> {
  var best = List<Pass>(), most_merit = 0.0
  for thrift in Thrift.all {
    var tour = Tour { thrift, outing, jobs, distances, is_picked: List.filled(jobs.size, false) }
    tour.fill()
    while tour.shorten() { tour.fill() }
    tour.drop_stragglers()
    if tour.merit() > most_merit {
      most_merit = tour.merit()
      best = tour.passes
    }
  }

  best
}

// The flyers times the rate at which they go out, so that a tour doesn't win just by being short.
fn Tour.merit(self) -> F64 {
  effort = @outing.pace.time_for(@metres + (empty_weight - 1) * @empty_metres(), @flyers)
  F64(@flyers) * F64(@flyers) / F64(effort)
}

// Keeps adding the side that costs the least for each flyer.
fn Tour.fill(edit self) {
  loop {
    choices = List.filled_by(@jobs.size, job => @insertion_for(job)).filter_map(choice => choice)
    Insertion { pass, gap, detour } = choices.min_by(choice => @cost(choice)) else return
    @passes.insert(gap, pass)
    @is_picked[pass.job] = true
    @added.push(pass.job)
    @metres += detour
    @flyers += pass.flyers
  }
}

// The last fifth of the flyers isn't worth more time than all the rest. Those sides stay on the
// board, for a walker who is nearer or has nothing better.
fn Tour.drop_stragglers(edit self) {
  all_flyers = @flyers
  var rest = copy self
  while rest.added.size > 1 {
    rest.remove_latest()
    if 5 * rest.flyers < 4 * all_flyers { return }
    if 2 * rest.time() < @time() { self = copy rest }
  }
}

// The ways between passes are the shortest, so this can't make the tour longer.
fn Tour.remove_latest(edit self) {
  job = @added.pop() else panic("the tour has a pass")
  @is_picked[job] = false
  @passes.retain(pass => pass.job != job)
  @metres = @measure()
  @flyers = @passes.sum(pass => pass.flyers)
}

// Makes one attempt to reorder the passes, and returns whether that saved any walking.
fn Tour.shorten(edit self) -> Bool {
  before = @metres
  @reverse_runs()
  @move_passes()
  @splice_rings()
  @metres < before
}

// Walks a run of passes backward wherever that's shorter, which is known as 2-opt.
fn Tour.reverse_runs(edit self) {
  for first in 0..@passes.size {
    for last in first..@passes.size {
      (before, after) = (@corner_before(first), @corner_after(last + 1))
      (start, end) = (@passes[first].from, @passes[last].to)
      saved = @distance(before, start)
        + @distance(after, end)
        - @distance(before, end)
        - @distance(start, after)
      if saved <= 0 { continue }
      @passes[first..last + 1].reverse()
      for edit pass in @passes[first..last + 1] { pass = pass.reversed() }
      @metres -= saved
    }
  }
}

// Moves each pass to wherever it adds the least walking.
fn Tour.move_passes(edit self) {
  for index in 0..@passes.size {
    pass = @passes[index]
    (before, after) = (@corner_before(index), @corner_after(index + 1))
    detour = @distance(before, pass.from)
      + @jobs[pass.job].metres
      + @distance(pass.to, after)
      - @distance(before, after)
    if detour == 0 { continue }

    _ = @passes.remove(index)
    moved = @shortest_insertion(pass.job)
    if moved.detour < detour {
      @passes.insert(moved.gap, Pass { ..moved.pass, flyers: pass.flyers })
      @metres -= detour - moved.detour
    } else {
      @passes.insert(index, pass)
    }
  }
}

// A run of passes that ends where it began is a ring. If the tour goes out of its way for one, this
// starts the ring from a corner that the tour goes through anyway.
fn Tour.splice_rings(edit self) {
  for first in 0..@passes.size {
    for last in first..@passes.size {
      (before, after) = (@corner_before(first), @corner_after(last + 1))
      (start, end) = (@passes[first].from, @passes[last].to)
      if start != end and before != after { continue }
      if @distance(before, start) + @distance(after, end)
          <= @distance(before, after) + @distance(start, end) {
        continue
      }

      @passes =
        spliced(@passes[first..last + 1], @passes[..first] + @passes[last + 1..]) else continue
      @metres = @measure()
    }
  }
}

// Returns none if the ring and the rest of the tour have no corner in common.
fn spliced(ring: [Pass], rest: [Pass]) -> List<Pass>? {
  var gap_at = Map<Size, Size>()
  gap_at[origin] = 0
  for index, pass in rest {
    gap_at[pass.from] = index
    gap_at[pass.to] = index + 1
  }

  for turn, pass in ring {
    gap = gap_at.get(pass.from) else continue
    return rest[..gap] + ring[turn..] + ring[..turn] + rest[gap..]
  }

  none
}

fn Tour.measure(self) -> Int {
  var metres = @passes.sum(pass => @jobs[pass.job].metres)
  for gap in 0..=@passes.size { metres += @distance(@corner_before(gap), @corner_after(gap)) }
  metres
}

fn Tour.time(self) -> Int { @outing.pace.time_for(@metres, @flyers) }
fn Tour.empty_metres(self) -> Int { @metres - @passes.sum(pass => @jobs[pass.job].metres) }

// Returns none if the job doesn't fit, or isn't worth adding.
fn Tour.insertion_for(self, index: Size) -> Insertion? {
  if @is_picked[index] { return none }
  job = @jobs[index]
  var insertion = @shortest_insertion(index)
  insertion.pass.flyers = min(job.waiting, @room_after(insertion.detour))
  if insertion.pass.flyers == 0 { return none }

  // The last few flyers aren't worth splitting a side, or going further out of the way than to the
  // end of an adjoining block and back.
  is_handy = insertion.pass.flyers == job.waiting and insertion.detour <= 2 * job.metres
  if is_handy or not @is_nearly_full() { insertion } else { none }
}

fn Tour.shortest_insertion(self, index: Size) -> Insertion {
  job = @jobs[index]
  var best_gap = 0, least = Int.max_value(), is_reversed = false
  for gap in 0..=@passes.size {
    (before, after) = (@corner_before(gap), @corner_after(gap))
    saved = @distance(before, after)
    forward = @distance(job.from, before) + @distance(job.to, after) - saved
    backward = @distance(job.to, before) + @distance(job.from, after) - saved
    if min(forward, backward) < least {
      best_gap = gap
      least = min(forward, backward)
      is_reversed = backward < forward
    }
  }

  pass = Pass { job: index, from: job.from, to: job.to, flyers: job.waiting }
  Insertion {
    pass: if is_reversed { pass.reversed() } else { pass },
    gap: best_gap,
    detour: least + job.metres,
  }
}

// The metres that an insertion adds for each flyer, of the kind that the tour saves on. The empty
// ones are negative for a side that the tour already walks past.
fn Tour.cost(self, insertion: Insertion) -> F64 {
  job = @jobs[insertion.pass.job]
  var served = job.metres
  var empty = insertion.detour - job.metres
  var flyers: Int = insertion.pass.flyers

  // The way back isn't empty if the other side can be served on it.
  if empty > 0 and job.twin is some(twin) and not @is_picked[twin] {
    both = flyers + @jobs[twin].waiting
    if both <= @room_after(insertion.detour) {
      served += job.metres
      empty = max(empty - job.metres, 0)
      flyers = both
    }
  }

  F64(if @thrift is :all_metres { served + empty } else { empty }) / F64(flyers)
}

// How many more flyers would fit the bag and the time, after walking `detour` metres more.
fn Tour.room_after(self, detour: Int) -> Size {
  Outing { minutes, bag, pace, .. } = @outing
  spare_time = minutes * 60_000 - pace.time_for(@metres + detour, @flyers)
  if spare_time < 0 { return 0 }
  if pace.seconds_per_mailbox == 0 { return bag - @flyers }
  min(bag - @flyers, spare_time / pace.time_for(0, 1))
}

// Whether four fifths of the bag or of the time are used.
fn Tour.is_nearly_full(self) -> Bool {
  5 * @flyers >= 4 * @outing.bag or 5 * @time() >= 4 * @outing.minutes * 60_000
}

fn Tour.distance(self, from: Size, to: Size) -> Int { @distances[from][to] }

fn Tour.corner_before(self, gap: Size) -> Size {
  if gap == 0 { origin } else { @passes[gap - 1].to }
}

fn Tour.corner_after(self, gap: Size) -> Size {
  if gap == @passes.size { origin } else { @passes[gap].from }
}

fn Pass.reversed(self) -> Pass { Pass { ..self, from: @to, to: @from } }
