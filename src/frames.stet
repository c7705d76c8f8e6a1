// Works out which functions a ticket's tracebacks name, and what that's worth.
import ./codebase { Codebase }
import ./line_kinds { Frame }
import ./ranking { is_crash }
import ./reasons { Reason }
import ./tracebacks { Traceback }

const crash_points = 200

pub data FrameCount { matched: Size = 0, total: Size = 0 }

// One of the source's files.
type Listing { folders: List<Text>, functions: List<Size> }

// The source's files, by their names.
type Listings = Map<Text, List<Listing>>

fn listings_of(codebase: Codebase) -> Listings {
  var functions = List.filled(codebase.files.size, List<Size>())
  for function, entry in codebase.entries { functions[entry.file].push(function) }

  var listings = Listings()
  for at, file in codebase.files {
    var folders = file.path.split('/').map(part => copy part)
    name = folders.pop() else panic("a split has at least one part")
    listings.get_or_insert(name, []).push(Listing { folders, functions: functions[at] })
  }

  listings
}

// Returns the folders and the file name in a path from any kind of machine.
fn names_in(path: Str) -> List<Text> {
  has_drive = path.bytes is [letter, ':', ..] and letter.is_letter()
  var names = List<Text>()
  for name in (if has_drive { path[2..] } else { path }).replace(`\`, "/").split('/') {
    match name {
      "" | "." => {}
      ".." => _ = names.pop()
      else => names.push(name)
    }
  }

  names
}

// Returns how well a file's folders fit a frame's, if they do. More is better.
fn Listing.fit(self, folders: [Text]) -> (Int, Int)? {
  most = min(@folders.size, folders.size)
  var shared = 0
  while shared < most
      and @folders[@folders.size - 1 - shared] == folders[folders.size - 1 - shared] {
    shared += 1
  }

  if shared > 0 or most == 0 { (shared, -@folders.size) } else { none }
}

fn file_for(path: Str, listings: Listings) -> read Listing? {
  var folders = names_in(path)
  namesakes = try listings.get(try folders.pop())
  fits = namesakes.map(listing => listing.fit(folders))
  best = try fits.filter_map(fit => fit).max()
  if fits.count(fit => fit == best) > 1 { return none }
  namesakes[try fits.find(best)]
}

// The frame may be from an older version, so its line only chooses among namesakes.
fn function_for(frame: Frame, listings: Listings, codebase: Codebase) -> Size? {
  if frame.name == "<module>" { return none }
  in_file = (try file_for(frame.path, listings)).functions
  entries = codebase.entries
  if frame.name.starts_with("<") {
    return in_file.last_where(id => entries[id].function.spans(frame.line))
  }

  named = in_file.filter(id => entries[id].function.name == frame.name)
  named.last_where(id => entries[id].function.line <= frame.line) else named.first()
}

// A frame that names one of the source's functions.
pub data Stop { function: Size, line: Int }

// Returns each traceback's frames that name a function, with the outermost first.
pub fn follow(codebase: Codebase, tracebacks: [Traceback]) -> List<List<Stop>> {
  listings = listings_of(codebase)
  tracebacks.map(frames => frames.filter_map(frame => {
    Stop { function: try function_for(frame, listings, codebase), line: frame.line }
  }))
}

// Some traceback names this function last.
pub spec fn has_crashed(function: Int, trails: [List<Stop>]) -> Bool {
  any trail in trails { trail.last() is some(last) and last.function == function }
}

// A function has one reason at most, and nothing is worth as much as a crash.
pub spec fn is_traced(reasons: [Reason]) -> Bool {
  reasons.size <= 1 and every reason in reasons {
    (reason.why is :crash(_) and reason.points == 200)
      or (reason.why is :led_to_crash(_) and reason.points <= 100)
  }
}

fn offer(edit reasons: List<Reason>, take reason: Reason) {
  if reasons.all(had => had.points < reason.points) { reasons = [reason] }
}

fn credit_trail(edit evidence: [List<Reason>], trail: [Stop]) {
  proved require every reasons in evidence { is_traced(reasons) }
  claim every reasons in evidence { is_traced(reasons) }
  claim every function, reasons in evidence {
    is_crash(reasons)
      == (is_crash((old evidence)[function])
        or (trail.last() is some(last) and last.function == function))
  }

  claim every function, reasons in evidence {
    reasons == (old evidence)[function] or any stop in trail { stop.function == function }
  }

  crash = trail.last() else return
  offer(edit evidence[crash.function], Reason { points: crash_points, why: :crash(crash.line) })
  var seen = Set.of([crash.function]), points = crash_points
  for _, stop in reverse trail {
    if seen.has(stop.function) { continue }
    seen.add(stop.function)
    points = max(points / 2, 1)
    offer(edit evidence[stop.function], Reason { points, why: :led_to_crash(stop.line) })
  }
}

// Returns each function's reason from the tracebacks, if it has one.
pub fn credit(trails: [List<Stop>], function_count: Size) -> List<List<Reason>> {
  claim result.size == function_count
  claim every function, reasons in result { is_crash(reasons) == has_crashed(function, trails) }
  claim every reasons in result { is_traced(reasons) }

  // A function that no frame names earns nothing.
  claim every function, reasons in result {
    reasons.is_empty() or any trail in trails {
      any stop in trail { stop.function == function }
    }
  }

  var evidence = List.filled(function_count, List<Reason>())
  for trail in trails { credit_trail(edit evidence, trail) }

  evidence
}
