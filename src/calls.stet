// Works out which functions call which.
import ./codebase { Codebase }
import ./directory { Directory }

fn directory_of(codebase: Codebase) -> Directory {
  var directory = Directory(codebase.files, codebase.package)
  for id, entry in codebase.entries {
    function = entry.function
    directory.add(entry.file, function.full_name(), id)
    if not function.is_method { continue }
    directory.add_member(entry.file, function.name, id)
    if function.name == "__init__" { directory.add(entry.file, function.owners.join("."), id) }
  }

  directory
}

// Returns the other functions that call each function, each of them once.
pub fn callers(codebase: Codebase) -> List<List<Size>> {
  directory = directory_of(codebase)
  var found = List.filled(codebase.entries.size, List<Size>())
  for caller, entry in codebase.entries {
    for call in entry.function.calls {
      callee = directory.find(call, entry.file) else continue
      if callee != caller and found[callee].last() != caller { found[callee].push(caller) }
    }
  }

  found
}
