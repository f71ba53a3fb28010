// Searches for the places at which one condition breaks, by snapping some of what it reads at a
// time. The passes are:
// 1. `snap_in_turn` keeps each suspect snapped if the condition still holds with it.
// 2. `snap_groups` does the same for those that are only fine together, as with `r1 == r2`. Groups
//    are costly, so it only looks at what the first pass left.
// 3. `culprits` names each suspect that's left and breaks the condition alone. It has to wait for
//    the first two, since a suspect that's only fine with its partner also breaks it alone.
// 4. `faulty_holder` finds the innermost value that breaks it around each of the others. That's the
//    least exact answer, so it's dropped if something inside it has been named.
import ./paths { collection_path, holders, is_within }

// A component that the condition reads, or a long list of them, which has no shift.
pub data Suspect { path: Text, shift: Shift? }

// What snapping does to a component's value.
pub data Shift { ideal: F64, snapped: F64 }

// How a condition fares in a trial. `breaks` holds all the paths that had to be snapped. It's
// `blocked` if some other refusal always comes first.
pub type Verdict = breaks(List<Text>) | holds | blocked

// The most culprits that are named inside lists. With more, it's not known which items only had to
// match the others, so each list stands in for its own.
const max_named_items = 8

// The most suspects that are tried in every combination, which takes twice as long for each.
const max_combined = 8

// The most groups that are tried for their size alone, which is as many as those combinations.
const max_groups = (1 << max_combined) - 1

// The most suspects in one value, for them to be tried as a group as well.
const max_group_in_value = 8

// The most suspects in a value that's tried as the holder of a fault. It's tried again for each one
// that's left inside it, which takes quadratic time.
const max_in_holder = 100

// Returns each suspect that's at fault by itself, and the innermost value that holds any other
// fault. The condition is on the value at `path`. It holds with no suspect snapped, and breaks with
// all of them. `trial` tests it with just some snapped.
pub fn places_at_fault(suspects: [Suspect], path: Str, trial: fn([Text]) -> Verdict) -> List<Text> {
  var search = Search { suspects: suspects.map(suspect => suspect.path) }
  search.snap_in_turn(in_trial_order(suspects), trial)
  while search.snap_groups(trial) {}

  var places = search.culprits(suspects, trial)
  if places.size > max_named_items {
    return Set.of(places.map(place => copy collection_path(place, path))).keys()
  }

  for suspect in search.left() {
    if places.has(suspect) { continue }
    if search.faulty_holder(suspect, trial) is some(holder) { places.push_unique(holder) }
  }

  places.filter(outer => not places.any(inner => inner != outer and is_within(inner, outer)))
}

// The suspects in batches of the same values, in the order that they're snapped. Those that move
// least come first, so that a fault which adds up is left with the largest move. But a helper may
// rely on `low <= high`, so none comes before one that it would reach or pass.
fn in_trial_order(suspects: [Suspect]) -> List<List<Text>> {
  var waiting = suspects
    .group_by(suspect => (suspect.position().ideal.bits(), suspect.position().snapped.bits()))
    .map((_, alike) => Batch { shift: alike[0].position(), paths: alike.map(each => each.path) })
  waiting.sort_by(batch => (batch.shift.snapped / batch.shift.ideal - 1.0).abs())

  var batches = List<List<Text>>()
  while not waiting.is_empty() {
    next =
      waiting.find_where(batch => waiting.count(other => batch.shift.reaches(other.shift)) <= 1)
    var batch = waiting.remove(next else panic("the batch in front only reaches itself"))

    // If a batch has to be split, an earlier field stays below a later one.
    if batch.shift.snapped > batch.shift.ideal { batch.paths.reverse() }
    batches.push(batch.paths)
  }

  batches
}

data Batch { shift: Shift, paths: List<Text> }

// Where a suspect stands among the others. A list counts as a value that doesn't move, so it's
// among the first to be snapped. That it stands at 1 is arbitrary, but a component which snaps to
// exactly 1 reaches it, and that can decide a refusal's place. See the open question in NOTES.md.
fn Suspect.position(self) -> Shift { @shift else Shift { ideal: 1.0, snapped: 1.0 } }

// Whether snapping this one alone takes it to or past the other, which is ahead or level both
// before and after they're snapped.
fn Shift.reaches(self, other: Shift) -> Bool {
  if @snapped > @ideal { return @ideal <= other.ideal <= @snapped <= other.snapped }
  @snapped < @ideal and @ideal >= other.ideal >= @snapped >= other.snapped
}

// The condition holds with all of `kept_snapped` snapped, so none of those is at fault.
type Search { suspects: List<Text>, kept_snapped: List<Text> = [] }

fn Search.left(self) -> List<Text> { @suspects.filter(suspect => not @kept_snapped.has(suspect)) }

// Keeps these snapped too, if the condition still holds with them.
fn Search.try_snapping(edit self, paths: [Text], trial: fn([Text]) -> Verdict) -> Bool {
  if trial(@kept_snapped + paths) is not :holds { return false }
  @kept_snapped.extend(paths)
  true
}

// Keeps each suspect snapped that it can, in order. Most are usually fine, so it tries many at
// once, and only splits a batch if it has to.
fn Search.snap_in_turn(edit self, take batches: List<List<Text>>, trial: fn([Text]) -> Verdict) {
  var runs: List<List<List<Text>>> = [batches]
  while runs.pop() is some(run) {
    paths = run.flat_map(batch => batch)
    if @try_snapping(paths, trial) or paths.size <= 1 { continue }

    var earlier: List<List<Text>> = if run.size > 1 { run } else { paths.map(path => [copy path]) }
    runs.push(earlier.split_off(earlier.size / 2))
    runs.push(earlier)
  }
}

// Keeps each group snapped that it can. Returns whether it found any.
fn Search.snap_groups(edit self, trial: fn([Text]) -> Verdict) -> Bool {
  var has_found = false
  for group in groups_of(@left()) {
    more = group.filter(path => not @kept_snapped.has(path))
    if not more.is_empty() and @try_snapping(more, trial) { has_found = true }
  }

  has_found
}

// The suspects that are left and break the condition alone, unless snapping others with them mends
// it. With `r1 == r2 and r2 < high`, r1 breaks it alone, but only because r2 isn't snapped. The
// same goes for one that only passes a suspect that's kept snapped.
fn Search.culprits(self, suspects: [Suspect], trial: fn([Text]) -> Verdict) -> List<Text> {
  var breakers = List<Text>()
  for suspect in suspects {
    if @kept_snapped.has(suspect.path) or not @breaks_alone(suspect.path, trial) { continue }

    ahead = suspects
      .filter(
        other => suspect.position().reaches(other.position()) and @kept_snapped.has(other.path)
      )
      .map(other => other.path)
    if ahead.is_empty() or trial(ahead + [copy suspect.path]) is not :holds {
      breakers.push(suspect.path)
    }
  }

  left = @left()
  partners = if left.size <= max_combined { left } else { breakers }
  harmless = groups_of(partners).filter(group => group.size > 1 and trial(group) is :holds)
  breakers.filter(breaker => not harmless.any(group => group.has(breaker)))
}

// Whether the condition breaks if the suspects within this value are the only ones snapped.
fn Search.breaks_alone(self, value: Str, trial: fn([Text]) -> Verdict) -> Bool {
  :breaks(chosen) = trial(@suspects.filter(path => is_within(path, value))) else return false
  @suspects.all(path => is_within(path, value) or not chosen.any(outer => is_within(path, outer)))
}

// The innermost value around a suspect that breaks the condition alone, and not just because
// something outside has to match it. It's none if that would be the one that holds every suspect.
fn Search.faulty_holder(self, suspect: Str, trial: fn([Text]) -> Verdict) -> Text? {
  for holder in holders(suspect) {
    count = @suspects.count(path => is_within(path, holder))
    if count == @suspects.size or count > max_in_holder { break }

    outside = @kept_snapped.filter(path => not is_within(path, holder))
    if @breaks_alone(holder, trial) and trial(outside) is :holds { return holder }
  }

  none
}

// The groups that are worth trying together, smallest first. That's all of them if the paths are
// few. Otherwise it's the small ones, and those that are in one value.
fn groups_of(paths: [Text]) -> List<List<Text>> {
  var groups = List<List<Int>>(), latest = List.filled_by(paths.size, at => List.filled(1, at))
  for size in 1..=paths.size {
    groups.extend(latest)
    next_count = latest.size * (paths.size - size) / (size + 1)
    if groups.size + next_count > max_groups { break }
    latest = latest.flat_map(group => {
      after = group[group.size - 1] + 1
      List.filled_by(paths.size - after, at => group + [after + at])
    })
  }

  var found = Set.of(groups.map(group => group.map(at => paths[at])))
  for path in paths {
    for holder in holders(path) {
      group = paths.filter(other => is_within(other, holder))
      if group.size > max_group_in_value { break }
      found.add(group)
    }
  }

  found.keys()
}
