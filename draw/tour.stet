// The order in which a ring visits the ids 0 to n - 1, any stretch of which can be reversed.
//
// The ids are kept in slots, which are grouped into about √n runs. A long stretch is reversed by
// turning whole runs round, which takes about √n steps, and moves no id.

// A small tour begins as a single run, which is faster to search.
const small_tour = 256

pub type Tour {
  // The id in each slot, and the slot of each id.
  ids: List<Int>,
  slots: List<Int>,

  // The runs in the order that they were made, and the index here of each slot's run.
  runs: List<Run>,
  owners: List<Int>,

  // The runs' indexes in the order that the ring visits them, starting from the place `origin`.
  sequence: List<Int>,
  origin: Int,

  // Reversals split runs, so past this many the tour is laid out afresh.
  most_runs: Int,
}

// Slots that the ring visits in a row, upward or downward by `step`. The first is `offset` places
// after the origin.
type Run { first_slot: Int, step: Int, size: Int, offset: Int }

// Returns the tour that visits the ids in this order.
pub fn Tour.new(take ids: List<Int>) -> Tour {
  require ids.size >= 1

  count = ids.size
  run_size = max(small_tour, 4 * count.isqrt())
  var slots = List.filled(count, 0), owners = List<Int>(), runs = List<Run>()
  for slot, id in ids { slots[id] = slot }
  for offset in 0..count by run_size {
    size = min(run_size, count - offset)
    owners.grow_by(size, runs.size)
    runs.push(Run { first_slot: offset, step: 1, size, offset })
  }

  sequence = List.filled_by(runs.size, index => index)
  Tour { ids, slots, runs, owners, sequence, origin: 0, most_runs: run_size / 2 }
}

pub fn Tour.size(self) -> Size { @ids.size }

pub fn Tour.id_at(self, place: Int) -> Int { @ids[@slot_at(place)] }

pub fn Tour.place_of(self, id: Int) -> Int {
  slot = @slots[id]
  run = @runs[@owners[slot]]
  @advance(@origin, run.offset + (slot - run.first_slot) * run.step)
}

// Returns the id at each place.
pub fn Tour.list(self) -> List<Int> {
  var ids = List<Int>()
  for index in @sequence {
    run = @runs[index]
    for i in 0..run.size { ids.push(@ids[run.first_slot + i * run.step]) }
  }

  zero = @offset_of(0)
  ids[zero..] + ids[..zero]
}

// Reverses the ids at `length` places, which may run on past the last place to the first.
pub fn Tour.reverse(edit self, start: Int, length: Int) {
  require 0 <= start < @size(), 0 <= length < @size()

  if length < 2 { return }

  // Most stretches are short, and within one run.
  one = @slot_at(start)
  other = @slot_at(@advance(start, length - 1))
  if @owners[one] == @owners[other] and (other - one) * @runs[@owners[one]].step == length - 1 {
    low = min(one, other)
    @ids[low..low + length].reverse()
    for slot in low..low + length { @slots[@ids[slot]] = slot }
    return
  }

  if @runs.size > @most_runs { self = Tour.new(@list()) }
  @turn_runs(start, length)
}

fn Tour.turn_runs(edit self, start: Int, length: Int) {
  // Make the stretch out of whole runs, and have the sequence begin with them.
  _ = @split_at(@advance(start, length))
  first = @split_at(start)
  @sequence = @sequence[first..] + @sequence[..first]
  @origin = start

  var turned = 0, left = length
  while left > 0 {
    edit run = @runs[@sequence[turned]]
    run.first_slot += (run.size - 1) * run.step
    run.step = -run.step
    left -= run.size
    turned += 1
  }

  @sequence[..turned].reverse()
  var offset = 0
  for index in @sequence {
    @runs[index].offset = offset
    offset += @runs[index].size
  }
}

// Makes a run begin at this place, and returns its position in the sequence.
fn Tour.split_at(edit self, place: Int) -> Int {
  offset = @offset_of(place)
  position = @position_of(offset)
  run = @runs[@sequence[position]]
  kept = offset - run.offset
  if kept == 0 { return position }

  rest = Run { ..run, first_slot: run.first_slot + kept * run.step, size: run.size - kept, offset }
  for i in 0..rest.size { @owners[rest.first_slot + i * rest.step] = @runs.size }
  @runs[@sequence[position]].size = kept
  @sequence.insert(position + 1, @runs.size)
  @runs.push(rest)
  position + 1
}

fn Tour.slot_at(self, place: Int) -> Int {
  offset = @offset_of(place)
  run = @runs[@sequence[@position_of(offset)]]
  run.first_slot + (offset - run.offset) * run.step
}

fn Tour.offset_of(self, place: Int) -> Int { @advance(place, @size() - @origin) }

// Returns the place that's this many further on, going round no more than once.
fn Tour.advance(self, place: Int, steps: Int) -> Int {
  if place + steps < @size() { place + steps } else { place + steps - @size() }
}

// Returns the position in the sequence of the run that covers this offset.
fn Tour.position_of(self, offset: Int) -> Int {
  @sequence.partition_point(index => @runs[index].offset <= offset) - 1
}
