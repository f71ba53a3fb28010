// Searches for the places at which one condition breaks, by snapping some of what it reads at a
// time.
import ./paths { collection_path, holders, is_within }

// A component that the condition reads, or a long list of them, which has no values of its own.
pub data Suspect { path: Text, ideal: F64 = 1.0, snapped: F64 = 1.0 }

// How a condition fares in a trial. `breaks` holds all the paths that had to be snapped. It's
// `blocked` if some other refusal always comes first.
pub type Verdict = breaks(List<Text>) | holds | blocked

// The most components in one value that are tried one by one, which takes quadratic time.
pub const max_itemized = 100

// The most suspects that are tried in every combination, which takes twice as long for each.
const max_combined = 8

// Returns each suspect that's at fault by itself, and the innermost value that holds any other
// fault. The condition is on the value at `path`. It holds with no suspect snapped, and breaks with
// all of them. `trial` tests it with just some snapped.
pub fn places_at_fault(suspects: [Suspect], path: Str, trial: fn([Text]) -> Verdict) -> List<Text> {
  var search = Search { suspects: suspects.map(suspect => suspect.path) }
  search.clear_in_turn(in_trial_order(suspects), trial)
  while search.clear_groups(trial) {}

  var places = search.culprits(suspects, trial)

  // There are too many to tell which of a list's items only had to match, so the list stands in.
  if places.size > max_combined {
    return Set.of(places.map(place => copy collection_path(place, path))).keys()
  }

  for suspect in search.left() {
    if places.has(suspect) { continue }
    if search.faulty_holder(suspect, trial) is some(holder) { places.push_unique(holder) }
  }

  places.filter(outer => not places.any(inner => inner != outer and is_within(inner, outer)))
}

// The suspects in batches of the same values, in the order that they're snapped. Those that move
// least come first, so that a fault which adds up is left with the largest move. But a helper may
// rely on `low <= high`, so none comes before one that it would reach or pass.
fn in_trial_order(suspects: [Suspect]) -> List<List<Text>> {
  var waiting =
    suspects.group_by(suspect => (suspect.ideal.bits(), suspect.snapped.bits())).values()
  waiting.sort_by(batch => (batch[0].snapped / batch[0].ideal - 1.0).abs())

  var batches = List<List<Text>>()
  while not waiting.is_empty() {
    next = waiting.find_where(batch => waiting.count(other => batch[0].reaches(other[0])) <= 1)
    var batch = waiting.remove(next else panic("the batch in front only reaches itself"))

    // If a batch has to be split, an earlier field stays below a later one.
    if batch[0].snapped > batch[0].ideal { batch.reverse() }
    batches.push(batch.map(suspect => suspect.path))
  }

  batches
}

// Whether snapping this one alone takes it to or past the other, which is ahead or level both
// before and after they're snapped.
fn Suspect.reaches(self, other: Suspect) -> Bool {
  if @snapped > @ideal { return @ideal <= other.ideal <= @snapped <= other.snapped }
  @snapped < @ideal and @ideal >= other.ideal >= @snapped >= other.snapped
}

// The condition holds with all of the `cleared` suspects snapped.
type Search { suspects: List<Text>, cleared: List<Text> = [] }

fn Search.left(self) -> List<Text> { @suspects.filter(suspect => not @cleared.has(suspect)) }

// Clears these if the condition still holds with them snapped too.
fn Search.clear(edit self, paths: [Text], trial: fn([Text]) -> Verdict) -> Bool {
  if trial(@cleared + paths) is not :holds { return false }
  @cleared.extend(paths)
  true
}

// Clears each suspect that it can, in order. Most are usually fine, so it tries many at once, and
// only splits a batch if it has to.
fn Search.clear_in_turn(edit self, take batches: List<List<Text>>, trial: fn([Text]) -> Verdict) {
  var runs: List<List<List<Text>>> = [batches]
  while runs.pop() is some(run) {
    paths = run.flat_map(batch => batch)
    if @clear(paths, trial) or paths.size <= 1 { continue }

    var earlier: List<List<Text>> = if run.size > 1 { run } else { paths.map(path => [copy path]) }
    runs.push(earlier.split_off(earlier.size / 2))
    runs.push(earlier)
  }
}

// Clears those that are only fine together, as with `r1 == r2`. Returns whether it found any.
fn Search.clear_groups(edit self, trial: fn([Text]) -> Verdict) -> Bool {
  var has_found = false
  for group in groups_of(@left()) {
    more = group.filter(path => not @cleared.has(path))
    if not more.is_empty() and @clear(more, trial) { has_found = true }
  }

  has_found
}

// The suspects that are left and break the condition alone, unless snapping others with them mends
// it. With `r1 == r2 and r2 < high`, r1 breaks it alone, but only because r2 isn't snapped. The
// same goes for one that only passes a cleared suspect.
fn Search.culprits(self, suspects: [Suspect], trial: fn([Text]) -> Verdict) -> List<Text> {
  var breakers = List<Text>()
  for suspect in suspects {
    if @cleared.has(suspect.path) or not @breaks_alone(suspect.path, trial) { continue }

    ahead = suspects
      .filter(other => suspect.reaches(other) and @cleared.has(other.path))
      .map(other => other.path)
    if ahead.is_empty() or trial(ahead + [copy suspect.path]) is not :holds {
      breakers.push(suspect.path)
    }
  }

  left = @left()
  partners = if left.size <= max_combined { left } else { breakers }
  harmless = groups_of(partners).filter(group => group.size > 1 and trial(group) is :holds)
  breakers.filter(breaker => not harmless.any(group => group.has(breaker)))
}

// Whether the condition breaks if the suspects within this value are the only ones snapped.
fn Search.breaks_alone(self, value: Str, trial: fn([Text]) -> Verdict) -> Bool {
  :breaks(chosen) = trial(@suspects.filter(path => is_within(path, value))) else return false
  @suspects.all(path => is_within(path, value) or not chosen.any(outer => is_within(path, outer)))
}

// The innermost value around a suspect that breaks the condition alone, and not just because
// something outside has to match it. It's none if that would be the one that holds every suspect.
fn Search.faulty_holder(self, suspect: Str, trial: fn([Text]) -> Verdict) -> Text? {
  for holder in holders(suspect) {
    count = @suspects.count(path => is_within(path, holder))
    if count == @suspects.size or count > max_itemized { break }

    outside = @cleared.filter(path => not is_within(path, holder))
    if @breaks_alone(holder, trial) and trial(outside) is :holds { return holder }
  }

  none
}

// The groups that are worth trying together, smallest first. That's all of them if the paths are
// few. Otherwise it's the small ones, and those that are in one value.
fn groups_of(paths: [Text]) -> List<List<Text>> {
  var groups = List<List<Int>>(), latest = List.filled_by(paths.size, at => List.filled(1, at))
  for size in 1..=paths.size {
    groups.extend(latest)
    next_count = latest.size * (paths.size - size) / (size + 1)
    if groups.size + next_count >= 1 << max_combined { break }
    latest = latest.flat_map(group => {
      after = group[group.size - 1] + 1
      List.filled_by(paths.size - after, at => group + [after + at])
    })
  }

  var found = Set.of(groups.map(group => group.map(at => paths[at])))
  for path in paths {
    for holder in holders(path) {
      group = paths.filter(other => is_within(other, holder))
      if group.size > max_combined { break }
      found.add(group)
    }
  }

  found.keys()
}
