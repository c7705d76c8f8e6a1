import file_details
import system { FakeDisk }

with Fs, Disk, FileInfo, FileControl = FakeDisk.new()

fn searched(found: Sources) -> List<Text> { found.codebase.files.map(file => file.path) }

fn reported(found: Sources) -> List<Text> {
  found.skipped.map(skipped => "{skipped.path}: {skipped.why}").sorted()
}

fn in_tool(name: Str) -> Path {
  top: Path = "tool"
  top.inside(name) else panic("a test's names are plain")
}

fn add_file(name: Str, source: Str = "def f(): pass") { Fs.write_file("tool/{name}", source) }

table Folder | prefix: Str {
  top        | ""
  near       | "billing/"
  deep       | "billing/tax/rates/"
  dotted     | "test_v1.py/"
}

type Item =
  | good
  | broken
  | locked_file
  | locked_folder
  | linked_file
  | linked_folder
  | test_file
  | environment
  | not_source

type Items = List<(Folder, Item)> where it.size <= 24

test "all of a tool is either searched or reported, and nothing else is" (
  items: Items,
  with_tests: Bool,
) {
  extension = each("py", "pyw")
  for folder in Folder.all { add_file("{folder.prefix}notes.txt") }
  var to_search = List<Text>(), to_report = List<Text>()
  for at, (folder, item) in items {
    name = "{folder.prefix}part{at}"
    match item {
      :good => {
        add_file("{name}.{extension}")
        to_search.push("{name}.{extension}")
      }
      :broken => {
        add_file("{name}.{extension}", "def (")
        to_report.push("{name}.{extension}: line 1: invalid syntax")
      }
      :locked_file => {
        add_file("{name}.{extension}")
        file_details.chmod(in_tool("{name}.{extension}"), 0)
        to_report.push("{name}.{extension}: access is denied")
      }
      :locked_folder => {
        add_file("{name}/inner.{extension}")
        file_details.chmod(in_tool(name), 0)
        to_report.push("{name}: access is denied")
      }
      :linked_file => {
        file_details.make_symlink("notes.txt", in_tool("{name}.{extension}"))
        to_report.push("{name}.{extension}: it's a link")
      }
      :linked_folder => {
        file_details.make_symlink("/tmp", in_tool(name))
        to_report.push("{name}: it's a link")
      }
      :test_file => {
        add_file("{name}_test.{extension}")
        if with_tests { to_search.push("{name}_test.{extension}") }
      }
      :environment => for inner in ["pyvenv.cfg", "bin/activate.py"] { add_file("{name}/{inner}") }
      :not_source => for inner in [".git", "site-packages", "node_modules", "__pycache__"] {
        add_file("{name}/{inner}/a.py")
      }
    }
  }

  found = read("tool", with_tests)
  expect searched(found) == to_search.sorted()
  expect reported(found) == to_report.sorted()
  expect found.codebase.entries.size == to_search.size
}

test "a folder that can be listed but not entered, or the reverse, is reported" {
  add_file("a.py")
  add_file("billing/tax.py")
  file_details.chmod("tool/billing", each(0o400, 0o100))
  found = read("tool", false)
  expect searched(found) == ["a.py"]
  expect reported(found) == ["billing: access is denied"]
}

test "whichever call to the disk fails, no file is lost without a word" {
  names = ["a.py", "billing/b.py", "billing/tax/c.py"]
  for name in names { add_file(name) }
  Fs.failing_calls = [each(0..40)]
  found = read("tool", false) catch io.Error(_) { return }
  for name in names {
    expect searched(found).has(name) != found.skipped.any(skipped => name.starts_with(skipped.path))
  }
}

test "each kind of test file is left out unless it's asked for, or is the source itself" {
  name = each("test_a.py", "a_test.py", "tests.py", "conftest.py") + each("", "w")
  add_file(name)
  expect searched(read("tool", false)) == []
  expect searched(read("tool", true)) == [name]
  expect searched(read(in_tool(name), false)) == [name]
}

test "a linked folder is reported even if it's named like a test" {
  add_file("a.py")
  file_details.make_symlink("/tmp", "tool/test_bench")
  file_details.make_symlink("a.py", "tool/test_a.py")
  expect reported(read("tool", false)) == ["test_bench: it's a link"]
}

test "a linked folder is reported even if it has a dot in its name" {
  add_file("a.py")
  file_details.make_symlink("/tmp", "tool/lib-1.2")
  expect reported(read("tool", false)) == ["lib-1.2: it's a link"]
}

test "a link is reported if it may lead to source, whatever it's named" {
  add_file("docs/notes.txt")
  name = each("lib", "lib-1.2", "conf.d", "notes.txt")
  (target, may_be_source) =
    each(("/tmp", true), ("../shared", true), ("docs", true), ("docs/notes.txt", false))
  Fs.write_file("shared/a.py", "")
  file_details.make_symlink(system.any_path(target), in_tool(name))
  expect reported(read("tool", false)).has("{name}: it's a link") == may_be_source
}

test "a link's target starts from the folder that it's in" {
  add_file("README.md")
  add_file("docs/a.py")
  file_details.make_symlink("./../README.md", "tool/docs/index.md")
  file_details.make_symlink("README.md", "tool/docs/gone.md")
  file_details.make_symlink("../../README.md", "tool/docs/outer.md")
  expect reported(read("tool", false))
    == ["docs/gone.md: it's a link", "docs/outer.md: it's a link"]
}

test "a .pyw file is searched" {
  add_file("scan.pyw")
  expect searched(read("tool", false)) == ["scan.pyw"]
}
