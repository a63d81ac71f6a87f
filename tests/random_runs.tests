// Has many threads fault, answer, come and go in a random order, in the real dispatcher and in the
// model. The world is small, so that they keep running into each other.

import pagefault {
  Dispatcher, Event, Extent, RegionId, Request, ThreadId, TileAnswer, max_tiles_ahead,
}
import random
import ./model { Asked, Model }

const page_count = 12

// The address spaces and pages that a run uses. A region runs from one of these pages to another.
data Scale { spaces: [u32; 2], pages: [Size; page_count + 1] }

const small = Scale { spaces: [0, 1], pages: [0, 1, 2, 3, 4, 5, 6, 7, 8, 9, 10, 11, 12] }

// These would run together if their high bits were dropped, and the last is the greatest page.
const huge = Scale {
  spaces: [0xffff_ffff, 0x7fff_ffff],
  pages: [
    0,
    1,
    1 << 16,
    1 << 32,
    (1 << 32) + 1,
    1 << 33,
    1 << 40,
    (1 << 40) + 1,
    1 << 48,
    1 << 52,
    1 << 55,
    (1 << 56) - 1,
    1 << 56,
  ],
}

// What a run may do, at either scale. The more that it does, the less often each thing comes up.
data Mix {
  max_tile_size: Int = 1,
  reads_ahead: Bool = false,
  miscounts_frames: Bool = false,
  hands_over: Bool = false,
  shares_frames: Bool = false,
  hard_cases: List<Text>,  // The rarer situations that a long run has to reach.
}

const single_pages = Mix {
  hard_cases: [
    "circle of 1",
    "circle of 4",
    "late answer",
    "three woken",
    "several told that their region is gone",
    "lent down a long chain",
  ],
}

const tiles_read_ahead = Mix {
  max_tile_size: 3,
  reads_ahead: true,
  miscounts_frames: true,
  hard_cases: [
    "circle of 3",
    "late answer",
    "three woken",
    "spare frames",
    "wrong frame count",
    "several read ahead",
    "reading ahead joined",
    "two canceled",
  ],
}

const every_move = Mix {
  ..tiles_read_ahead,
  hands_over: true,
  hard_cases: [
    "three handed over",
    "dropped by a handover",
    "handover into a circle of 1",
    "handover into a circle of 3",
    "handed down a chain",
    "handed up a chain",
    "handed between chains that meet",
  ],
}

const shared_frames = Mix {
  ..every_move,
  shares_frames: true,
  hard_cases: ["shared frame evicted"],
}

const mixes = [single_pages, tiles_read_ahead, every_move, shared_frames]

table Move       | weight: Int {
  add_thread     | 4
  remove_thread  | 1
  set_urgency    | 6
  interrupt      | 2
  add_region     | 10
  remove_region  | 1
  replace_region | 1
  fault          | 30
  receive        | 12
  supply         | 6
  refuse         | 3
  evict          | 8
  read_ahead     | 5
  cancel         | 2
  hand_over      | 8
}

// Lists each move that the mix allows as many times as its weight.
fn Mix.moves(self) -> List<Move> {
  Move.all
    .filter(move => @reads_ahead or move is not :read_ahead | :cancel)
    .filter(move => @hands_over or move is not :hand_over)
    .flat_map(move => List.filled(move.weight, move))
}

data Message { request: Request, number: Int, helper: ThreadId }

// The lists of ids and messages keep those that have gone stale, so that they're tried too.
data Run {
  rng: random.Rng,
  scale: Scale,
  mix: Mix,
  kernel: Dispatcher,
  model: Model = Model {},
  events: List<Event> = [],
  threads: List<ThreadId> = [],
  regions: List<RegionId> = [],
  messages: List<Message> = [],
  next_frame: u64 = 0,
  seen: Set<Text> = Set(),
}

// A call's result or its failure, as text that can be compared.
fn shown<T: Shown, E: Shown>(call: fn() -> T fails E) -> Text {
  "{call()}" catch e { "{e}" }
}

// The same, for a call that has no result.
fn ending<E: Shown>(call: fn() fails E) -> Text {
  call() catch e { return "{e}" }
  "done"
}

fn Run.pick_thread(edit self) -> ThreadId {
  live = @model.threads.map(thread => thread.id)
  choices = if live.is_empty() or @rng.below(20) == 0 { @threads } else { live }
  choices[@rng.below(choices.size)]
}

fn Run.pick_space(edit self) -> u32 {
  @scale.spaces[if @rng.below(8) == 0 { 1 } else { 0 }]
}

fn Run.pick_urgency(edit self) -> u8 { [u8(0), 0, 1, 1, 2, 255][@rng.below(6)] }

fn Run.add_thread(edit self) {
  space = @pick_space()
  own_urgency = @pick_urgency()
  id = @kernel.add_thread(space, own_urgency)
  expect not @threads.has(id)
  @threads.push(id)
  @model.threads.push(model.Thread { id, space, own_urgency })
}

fn Run.note_region(edit self, region: model.Region) {
  expect not @regions.has(region.id)
  @regions.push(region.id)
  @model.regions.push(region)
}

// Makes one call of each dispatcher, and expects the same result or the same failure.
fn Run.make(edit self, move: Move) {
  thread = @pick_thread()
  space = @pick_space()
  position = @rng.below(page_count)
  page = @scale.pages[position]
  match move {
    :add_thread => if @model.threads.size < 10 { @add_thread() }
    :remove_thread => {
      expected = ending(() => @model.remove_thread(thread))
      expect ending(() => @kernel.remove_thread(thread, edit @events)) == expected
    }
    :set_urgency => {
      urgency = @pick_urgency()
      expected = ending(() => @model.set_urgency(thread, urgency))
      expect ending(() => @kernel.set_urgency(thread, urgency, edit @events)) == expected
    }
    :interrupt => {
      expected = ending(() => @model.interrupt(thread))
      expect ending(() => @kernel.interrupt(thread, edit @events)) == expected
    }
    :add_region => @add_region(space, position, thread)
    :remove_region => @remove_region()
    :replace_region => @replace_region(thread)
    :fault => {
      outcome = shown(() => @kernel.fault(thread, page, edit @events))
      expect outcome == shown(() => @model.fault(thread, page))
      if outcome.contains("circle") { @seen.add("circle of {outcome.count("needs")}") }
    }
    :receive => @receive(thread)
    :supply => @answer(thread, is_refusal: false)
    :refuse => @answer(thread, is_refusal: true)
    :evict => {
      frame = @kernel.evict(space, page)
      expect frame == @model.evict(space, page)
      if @model.present.any(other => other.frame == frame) { @seen.add("shared frame evicted") }
    }
    :read_ahead => @read_ahead(page)
    :cancel => if @pick_region() is some(region) {
      withdrawn = shown(() => @kernel.cancel_read_ahead(region))
      expect withdrawn == shown(() => @model.cancel_read_ahead(region))
      if withdrawn == "2" { @seen.add("two canceled") }
    }
    :hand_over => @hand_over(thread)
  }
}

fn Run.add_region(edit self, space: u32, position: Size, helper: ThreadId) {
  end = @scale.pages[min(position + @rng.below(3 + @mix.max_tile_size), page_count)]
  extent = Extent { space, start: @scale.pages[position], end }
  expected = ending(() => @model.check_new_region(extent, helper))
  tile_size = 1 + @regions.size % @mix.max_tile_size
  expect expected == ending(() => {
    id = @kernel.add_region(extent, helper, tile_size)
    @note_region(model.Region { id, extent, helper, tile_size })
  })
}

fn Run.remove_region(edit self) {
  region: RegionId = @rng.choice(@regions.last_items(8)) else return
  expected = ending(() => @model.remove_region(region, id => :failed(id, :region_removed)))
  expect ending(() => @kernel.remove_region(region, edit @events)) == expected
}

fn Run.replace_region(edit self, helper: ThreadId) {
  region: RegionId = @rng.choice(@regions.last_items(8)) else return
  expected = ending(() => _ = (@model.region(region), @model.thread(helper)))
  expect expected == ending(() => {
    replacement = @kernel.replace_region(region, helper, edit @events)
    replaced = @model.region(region)
    @model.remove_region(region, id => :retry(id))
    @note_region(model.Region { ..replaced, id: replacement, helper })
  })
}

fn Run.pick_region(edit self) -> RegionId? {
  live = @model.regions.map(region => region.id)
  region: RegionId = try @rng.choice(if @rng.below(10) == 0 { @regions } else { live })
  region
}

fn Run.hand_over(edit self, helper: ThreadId) {
  region = @pick_region() else return
  before = copy @model
  moved = shown(() => @kernel.hand_over_region(region, helper, edit @events))
  expect moved == shown(() => @model.hand_over(region, helper))

  if moved.contains("circle") {
    @seen.add("handover into a circle of {moved.count("needs")}")
  }

  if moved == "3" { @seen.add("three handed over") }
  if @model.asked.size < before.asked.size { @seen.add("dropped by a handover") }
  if @model.waits == before.waits { return }

  previous = before.region(region).helper
  (from, to) = (@model.chain(previous), @model.chain(helper))
  if from.any(wait => wait.helper == helper) { @seen.add("handed down a chain") }
  if to.any(wait => wait.helper == previous) { @seen.add("handed up a chain") }
  if from.any(a => to.any(b => a.helper == b.helper and a.thread != b.thread)) {
    @seen.add("handed between chains that meet")
  }
}

// The range is short, and may be backward or outside the region, or else it's too long for any
// tiles here. The model is too slow for those in between, which read_ahead.tests has.
fn Run.read_ahead(edit self, near: Size) {
  region = @pick_region() else return
  extent = @model.regions.first_where(each => each.id == region)?.extent
  base = if extent is some(own) and @rng.below(2) == 0 { own.start } else { near }
  start = base - @rng.below(3)
  is_vast = extent is some(own) and own.end - max(start, own.start) > 1 << 20
  end = if is_vast and @rng.below(4) == 0 { Int.max_value() } else { start + @rng.below(10) - 1 }

  expected = @model.read_ahead(region, start, end) catch e {
    expect @kernel.read_ahead(region, start, end) fails e
    return
  }

  expect @kernel.read_ahead(region, start, end) == expected
  if expected.count >= 2 { @seen.add("several read ahead") }
}

fn Run.receive(edit self, helper: ThreadId) {
  expected = @model.receive(helper) catch e {
    expect @kernel.receive(helper) fails e
    return
  }

  received = @kernel.receive(helper)
  expect (received is none) == (expected is none)
  (some(request), some(asked)) = (received, expected) else return
  expect request.region == asked.region and request.page == asked.tile.first
  expect request.offset == asked.tile.first - @model.region(asked.region).extent.start
  expect request.page_count == asked.tile.page_count()
  @messages.push(Message { request, number: asked.number, helper })
}

fn Run.pick_frame(edit self) -> u64 {
  if @mix.shares_frames { return u64(@rng.below(3)) }
  @next_frame +%= 0x9e37_79b9_7f4a_7c15  // An odd step never repeats, and uses all 64 bits.
  @next_frame
}

fn Run.pick_frames(edit self, request: Request) -> List<u64> {
  is_miscounted = @mix.miscounts_frames and @rng.below(8) == 0
  List.filled_by(if is_miscounted { @rng.below(5) } else { request.page_count }, _ => @pick_frame())
}

fn Run.send(edit self, helper: ThreadId, request: Request, answer: List<u64>?) -> TileAnswer {
  verdict = match answer {
    none => @kernel.refuse(helper, request, edit @events)
    some([frame]) => @kernel.supply(helper, request, frame, edit @events)
    some(frames) => return @kernel.supply_tile(helper, request, frames, edit @events)
  }

  if verdict is :accepted { :accepted([]) } else { :outdated }
}

fn Run.answer(edit self, stranger: ThreadId, is_refusal: Bool) {
  message: Message = @rng.choice(@messages.last_items(6)) else return
  helper = if @rng.below(10) == 0 { stranger } else { message.helper }
  answer: List<u64>? = if is_refusal { none } else { @pick_frames(message.request) }
  expected = @model.answer(helper, message.number, answer) catch e {
    expect @send(helper, message.request, answer) fails e
    if e == :wrong_frame_count { @seen.add("wrong frame count") }
    return
  }

  expect @send(helper, message.request, answer) == expected
  if expected is :accepted([_, ..]) { @seen.add("spare frames") }
  if not @model.regions.any(r => r.id == message.request.region) { @seen.add("late answer") }
}

// The events that end a wait on this request, in the order that they were reported.
fn endings(events: [Event], model: Model, asked: Asked) -> List<Event> {
  events.filter(event => match event {
    :woke(thread, _) | :failed(thread, _) | :retry(thread) =>
      model.waits_for(asked).any(wait => wait.thread == thread)
    :released(_, _, _) | :urgency_changed(_, _) => false
  })
}

// The list is only cleared now and then, so most calls have to add to events that are still unread.
fn Run.check_events(edit self, before: Model, unread: [Event]) {
  expect @events.first_items(unread.size) == unread
  added = copy @events[unread.size..]
  expect added.size == @model.events.size and @model.events.all(event => added.has(event))

  // Only the waiters of one request are promised an order.
  for asked in before.asked {
    told = endings(added, before, asked)
    expect told == endings(@model.events, before, asked)
    if told.size >= 2 and not @model.regions.any(region => region.id == asked.region) {
      @seen.add("several told that their region is gone")
    }
  }

  if added.count(e => e is :woke(_, _)) >= 3 { @seen.add("three woken") }
  if added.count(e => e is :urgency_changed(_, _)) >= 4 { @seen.add("lent down a long chain") }
  if @rng.below(4) == 0 { @events.clear() }
  @model.events.clear()
}

fn Run.step(edit self, move: Move) {
  before = copy @model
  unread = copy @events
  @make(move)
  @model.settle(before)
  @check_events(before, unread)
  if move is :fault
      and @model.asked.count(a => a.is_reading_ahead)
        < before.asked.count(a => a.is_reading_ahead) {
    @seen.add("reading ahead joined")
  }

  expect @kernel.request_count() == @model.asked.size
  for thread in @model.threads {
    expect @kernel.chain(thread.id) == @model.chain(thread.id)
    expect @kernel.urgency(thread.id) == @model.urgency(thread.id)
  }

  for space in @scale.spaces {
    for page in @scale.pages {
      expect @kernel.region_at(space, page) == @model.region_at(space, page)?.id
      expect @kernel.frame_at(space, page) == @model.frame_at(space, page)
    }
  }

  for message in @messages.last_items(6) {
    expect @kernel.is_outstanding(message.request)
      == @model.asked.any(a => a.number == message.number)
  }
}

fn Run.wander(edit self, moves: [Move], steps: Int) {
  for _ in 0..steps { @step(moves[@rng.below(moves.size)]) }
}

// Returns which of the rarer situations came up.
fn run(seed: u64, scale: Scale, mix: Mix, steps: Int) -> Set<Text> {
  var world = Run { rng: random.new(seed), scale, mix, kernel: Dispatcher.new() }
  for _ in 0..6 { world.add_thread() }
  world.wander(mix.moves(), steps)
  world.seen
}

test "a short run agrees with the model" (seed: u64) {
  _ = run(seed, each(small, huge), each(mixes), 150)
}

test "a long run agrees with the model, and reaches its hard cases" {
  set_time_limit(120s)
  mix = each(mixes)
  seen = run(1, each(small, huge), mix, 20_000)
  for wanted in mix.hard_cases { expect seen.has(wanted) }
}

// An address space that no move uses, so the model needn't hear of what happens there.
const elsewhere = 9

// Has more requests come and go than the dispatcher keeps room for.
fn Run.burst(edit self) {
  helper = @kernel.add_thread(elsewhere, 0)
  region = @kernel.add_region(Extent { space: elsewhere, start: 1 << 20, end: 1 << 21 }, helper)
  expect @kernel.read_ahead(region, 0, (1 << 20) + max_tiles_ahead).count == max_tiles_ahead
  expect @kernel.read_ahead(region, (1 << 21) - 1, 1 << 21).count == 1
  @kernel.remove_thread(helper, edit @events)
}

test "giving memory back changes no result or event" {
  set_time_limit(120s)
  var world = Run { rng: random.new(1), scale: small, mix: every_move, kernel: Dispatcher.new() }

  // After thousands of regions, the run's own have to share the room for their wait queues.
  idle = world.kernel.add_thread(elsewhere, 0)
  for page in 0..each(0, 5000) {
    _ = world.kernel.add_region(Extent { space: elsewhere, start: page, end: page + 1 }, idle)
  }

  moves = world.mix.moves()
  draining = moves.filter(move => move is not :fault | :read_ahead)
  for _ in 0..6 { world.add_thread() }
  for _ in 0..30 {
    world.wander(moves, 150)
    world.burst()
    while not world.model.asked.is_empty() { world.wander(draining, 1) }
  }

  expect world.seen.has("late answer")
}
