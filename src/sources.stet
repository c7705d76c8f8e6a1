// Finds and reads a tool's Python files. This is the only module that touches the disk.
import file_details
import io
import system
import ./codebase { Codebase }
import ./outline { Outline, Python, Unparsable }

// A file or a folder that should have been searched, and couldn't be.
pub data Skipped { path: Text, why: Text }

pub data Sources { codebase: Codebase, skipped: List<Skipped>, tests_left_out: Size }

type Progress {
  outlines: List<(Text, Outline)> = [],
  skipped: List<Skipped> = [],
  tests_left_out: Size = 0,
}

fn last_name(path: Str) -> Str { path.cut_last('/').1 else path }

// Hidden folders and installed packages aren't the tool's own code.
fn is_own_folder(path: Str) -> Bool {
  name = last_name(path)
  not name.starts_with(".") and name is not "site-packages" | "node_modules" | "__pycache__"
}

fn is_virtual_environment(top: Path, below: Str) -> Bool {
  // A folder that can't be looked into is reported when the walk tries to enter it.
  io.exists(top.inside("{below}/pyvenv.cfg") else return false) catch _ { false }
}

// Returns the path that a link names, from the top of the source, unless it leaves the source.
fn target_of(link: io.WalkEntry) -> Text? {
  target = system.decode_file_name(file_details.link_target(link.path) catch _ { return none })
  if target.starts_with("/") { return none }
  var names = link.name.split('/').map(name => copy name)
  _ = names.pop()
  for name in target.split('/') {
    match name {
      "" | "." => {}
      ".." => _ = try names.pop()
      else => names.push(name)
    }
  }

  names.join("/")
}

// Links aren't followed, so any may lead to a package, unless it names one of the source's files.
fn may_be_linked_folder(entry: io.WalkEntry, files: Set<Text>) -> Bool {
  entry.stat.kind == :link
    and is_own_folder(entry.name)
    and not (target_of(entry) is some(target) and files.has(target))
}

fn is_python(path: Str) -> Bool {
  (path.ends_with(".py") or path.ends_with(".pyw")) and not last_name(path).starts_with(".")
}

// A test repeats the tool's words and messages, but is never what a user ran into.
fn is_test(path: Str) -> Bool {
  name = last_name(path)
  name.starts_with("test_")
    or name.ends_with("_test.py")
    or name.ends_with("_test.pyw")
    or name is "tests.py" | "tests.pyw" | "conftest.py" | "conftest.pyw"
}

fn is_source(entry: io.WalkEntry, files: Set<Text>, with_tests: Bool) -> Bool {
  may_be_linked_folder(entry, files)
    or (is_python(entry.name) and (with_tests or not is_test(entry.name)))
}

spec fn Progress.accounts_for(self, path: Str) -> Bool {
  (any each in @outlines { each.0 == path }) or any each in @skipped { each.path == path }
}

// The file is searched, or else it's reported.
pub spec fn Sources.accounts_for(self, path: Str) -> Bool {
  (any file in @codebase.files { file.path == path }) or any each in @skipped { each.path == path }
}

fn Progress.skip(edit self, path: Str, why: Str) { @skipped.push(Skipped { path, why }) }

fn Progress.add(edit self, name: Str, file: Path) {
  claim @accounts_for(name)
  claim every path: Text {
    if (old self).accounts_for(path) { @accounts_for(path) }
  }

  source = io.read(file) catch e { return @skip(name, "{e.reason}") }
  outline = Python.outline(source) catch Unparsable(e) { return @skip(name, e.why) }
  @outlines.push((name, outline))
}

// What a user expects to be searched. This is kept apart from `is_source`, which it checks.
pub spec fn is_expected(entry: io.WalkEntry, with_tests: Bool) -> Bool {
  name = entry.name.cut_last('/').1 else entry.name
  is_test_name = name.starts_with("test_")
    or name.ends_with("_test.py")
    or name.ends_with("_test.pyw")
    or name is "tests.py" | "tests.pyw" | "conftest.py" | "conftest.pyw"
  entry.stat.kind != :folder
    and (entry.name.ends_with(".py") or entry.name.ends_with(".pyw"))
    and not name.starts_with(".")
    and (with_tests or not is_test_name)
}

fn Progress.add_folder(edit self, top: Path, with_tests: Bool) {
  claim if succeeds {
    every io.walk returned listed {
      every entry in listed {
        if is_expected(entry, with_tests) { @accounts_for(entry.name) }
      }
    }
  }

  entries = io.walk(
    top,
    below => is_own_folder(below) and not is_virtual_environment(top, below),
    on_failure: (below, e) => @skip(below, "{e.reason}"),
  )
  files = Set.of(entries.filter(entry => entry.stat.kind == :file).map(entry => copy entry.name))
  @tests_left_out = entries.count(entry => {
    entry.stat.kind == :file and is_python(entry.name) and not is_source(entry, files, with_tests)
  })

  for at, entry in entries {
    // Without this, the proof needs a long search.
    invariant every done in entries[..at] {
      if is_expected(done, with_tests) { @accounts_for(done.name) }
    }

    if not is_source(entry, files, with_tests) { continue }
    match entry.stat.kind {
      :file => @add(entry.name, entry.path)
      :folder => {}
      :link => @skip(entry.name, "it's a link")
      else => @skip(entry.name, "it isn't a regular file")
    }
  }
}

// Reads all the Python files below a folder, or just one file.
pub fn read(top: Path, with_tests: Bool) -> Sources {
  claim if succeeds {
    every io.walk returned listed {
      every entry in listed {
        if is_expected(entry, with_tests) { result.accounts_for(entry.name) }
      }
    }
  }

  var progress = Progress {}
  if io.stat(top)?.kind == :file {
    progress.add(last_name("{top}"), top)
  } else {
    progress.add_folder(top, with_tests)
  }

  Progress { outlines, skipped, tests_left_out } = take progress
  Sources {
    codebase: Codebase(outlines, last_name("{top}".trim_suffix("/"))),
    skipped,
    tests_left_out,
  }
}
