// Chooses which entries share a branch of the index, and which way its strip runs. These choices
// only affect speed, so they're made in floats.

part of nearby

// It takes this many long entries to make a patch of hatching.
const min_patch_size = 32

// An entry that runs across the lanes is ignored, as the side of a card is, if there are more than
// this many long ones for each that does.
const long_per_crossing = 32

// This many entries, evenly spaced, are enough to tell where most of them are.
const samples = 8

// Whether an entry is longer than one branch's share of the whole, so that it would reach into
// another branch wherever the cuts fell.
fn is_long(part: F64, whole: F64) -> Bool { F64(branch_count) * part > whole }

// Returns the entry that's halfway through them by weight, which is usually of the commonest long
// kind. The very longest may be the side of a card, which runs another way.
fn leader_of(entries: [Entry]) -> read Entry {
  var remaining = entries.sum(entry => entry.weight()) / 2.0
  for entry in entries {
    remaining -= entry.weight()
    if remaining <= 0.0 { return entry }
  }

  panic("the weights add up to more than their half")
}

// The square of its length.
fn Entry.weight(self) -> F64 {
  (x, y) = @diagonal.step()
  x * x + y * y
}

// Which way another's middle lies from its own. It's halved, to fit an Int.
fn Entry.way_to(self, other: Entry) -> (F64, F64) {
  (from, to) = (@diagonal.bounds.center(), other.diagonal.bounds.center())
  (F64(to.0 / 2 - from.0 / 2), F64(to.1 / 2 - from.1 / 2))
}

// Sorts entries so that each run of them overlaps the others as little as it can.
fn sort_for_dividing(edit entries: [Entry], whole: Cover) {
  claim is_permutation(entries, old entries)

  lanes = if core_of(entries, whole.bounds) is some(core) {
    lanes_for(core, cover_of(core))
  } else {
    lanes_for(entries, whole)
  }

  if lanes is some(heading) {
    entries.sort_by_int(entry => heading.lane_of(entry.diagonal))
  } else {
    sort_along_longer_side(edit entries)
  }
}

// If most entries are in a small part of their bounds, this returns those. The sides of a large
// card would otherwise hide which way the hatching on it runs.
fn core_of(entries: [Entry], bounds: Bounds) -> List<Entry>? {
  if entries.size < min_patch_size * samples { return none }
  step = entries.size / samples
  var core = entries[step / 2].diagonal.bounds
  for i in 1..samples {
    core = core.joined(entries[step / 2 + i * step].diagonal.bounds)
  }

  if core.longer_side() >= bounds.longer_side() / 2 { return none }
  around_core = core.grown(Int(core.longer_side() / 2))
  entries.filter(entry => around_core.surrounds(entry.diagonal.bounds))
}

// Long entries overlap however far apart their middles are, unless they're divided side by side.
// This returns the way that those cuts should run, or none if the middles are a good enough guide.
fn lanes_for(entries: [Entry], cover: Cover) -> Heading? {
  if not cover.has_long_entries { return none }
  strip = cover.strip
  (length, width) = strip.size()
  var long_count = 0, crossing_count = 0
  for entry in entries {
    (along, across) = strip.heading.runs_of(entry.diagonal)
    long_count += Int(is_long(along, length))
    crossing_count += Int(is_long(across, width))
  }

  if crossing_count * long_per_crossing < long_count { return strip.heading }
  if long_count < min_patch_size { return none }

  // No lanes suit two patches that run different ways, so they're parted first. The cuts are square
  // to the way from the leader to the nearest entry that crosses the lanes.
  leader = leader_of(entries)
  crossing = entries.filter(entry => is_long(strip.heading.runs_of(entry.diagonal).1, width))
  (x, y) = try crossing.map(entry => leader.way_to(entry)).min_by(((x, y)) => x * x + y * y)
  Heading((-y, x))
}

fn sort_along_longer_side(edit entries: [Entry]) {
  claim is_permutation(entries, old entries)

  var low = entries[0].diagonal.bounds.center(), high = low
  for entry in entries {
    (x, y) = entry.diagonal.bounds.center()
    low = (min(low.0, x), min(low.1, y))
    high = (max(high.0, x), max(high.1, y))
  }

  is_wide = i128(high.0) - low.0 > i128(high.1) - low.1
  entries.sort_by_int(entry => if is_wide {
    entry.diagonal.bounds.center().0
  } else {
    entry.diagonal.bounds.center().1
  })
}
