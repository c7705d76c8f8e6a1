import ./reasons { Why, total }
import ./samples { codebase_of, one_file }

fn function_of(codebase: Codebase, frame: Frame) -> Size? {
  follow(codebase, [[frame]])[0].first()?.function
}

// Returns the one of the files that the path is taken for.
fn chosen(files: [Text], path: Str) -> Text? {
  codebase = codebase_of(files.map(file => (copy file, "def save(): pass")))
  files[try function_of(codebase, Frame { path, line: 1, name: "save" })]
}

test chosen {
  ["a.py"], "/srv/tool/a.py"                         => "a.py"
  ["a.py"], "/srv/tool/data.py"                      => none
  ["a.py"], "A.py"                                   => none
  ["a.py"], "a.pyw"                                  => none
  ["a.py"], ""                                       => none
  ["shop/a.py"], "a.py"                              => "shop/a.py"
  ["shop/a.py"], "./a.py"                            => "shop/a.py"
  ["shop/a.py"], `..\a.py`                           => "shop/a.py"
  ["shop/a.py"], `C:\a.py`                           => "shop/a.py"
  ["shop/a.py"], `C:\\shop\\a.py`                    => "shop/a.py"
  ["shop/a.py"], "/shop/bin/../a.py"                 => "shop/a.py"
  ["shop/a.py"], "/workshop/a.py"                    => none
  ["shop/a.py"], "/shop/orm/a.py"                    => none
  ["a.py", "shop/a.py"], "/srv/shop/a.py"            => "shop/a.py"
  ["a.py", "shop/a.py"], "/srv/orm/a.py"             => "a.py"
  ["shop/a.py", "old/shop/a.py"], "/srv/shop/a.py"   => "shop/a.py"
  ["shop/a.py", "old/shop/a.py"], "/old/shop/a.py"   => "old/shop/a.py"
  ["new/shop/a.py", "old/shop/a.py"], "/x/shop/a.py" => none
}

type Folder = shop | depot
type Folders = List<Folder> where it.size <= 3

fn path_to(folders: [Folder], slash: Str) -> Text {
  folders.map(folder => folder.name + slash).join("") + "a.py"
}

test "a file is chosen by the folders that it shares, and then by how few it has" (
  drawn: List<Folders>,
  wanted: Folders,
  is_windows: Bool,
) {
  files = Set.of(drawn).keys()
  var left =
    files.filter(file => file.is_empty() or wanted.is_empty() or file.last() == wanted.last())
  for count in 1..=wanted.size {
    sharing = left.filter(file => file.last_items(count) == wanted.last_items(count))
    if not sharing.is_empty() { left = sharing }
  }

  fewest = left.filter(file => left.all(other => file.size <= other.size))
  path = if is_windows { `D:\` + path_to(wanted, `\`) } else { "/" + path_to(wanted, "/") }
  expect chosen(files.map(file => path_to(file, "/")), path)
    == if fewest is [only] { path_to(only, "/") } else { none }
}

const source = """
  import os
  class Cart:
      def save(self):
          def check():
              return [x for x in self]
          return sorted(self,
                        key=lambda x: x)
  first = lambda: 1
  class Basket:
      @logged
      async def save(self):
          pass
  """

fn named(name: Str, line: Int) -> Text? {
  codebase = one_file(source)
  codebase.entries[
    try function_of(codebase, Frame { path: "app.py", line, name })
  ].function.full_name()
}

test named {
  "save", 0       => "Cart.save"
  "save", 3       => "Cart.save"
  "save", 5       => "Cart.save"
  "save", 10      => "Cart.save"
  "save", 11      => "Basket.save"
  "save", 900     => "Basket.save"
  "check", 12     => "Cart.save.check"
  "Cart", 3       => none
  "load", 3       => none
  "<module>", 5   => none
  "<lambda>", 2   => none
  "<lambda>", 3   => "Cart.save"
  "<listcomp>", 5 => "Cart.save.check"
  "<genexpr>", 6  => "Cart.save"
  "<lambda>", 7   => "Cart.save"
  "<lambda>", 8   => none
  "<lambda>", 13  => none
}

test "a file that fits best isn't passed over for lacking the function" {
  codebase = codebase_of([("shop/a.py", ""), ("a.py", "def save(): pass")])
  expect function_of(codebase, Frame { path: "/shop/a.py", line: 1, name: "save" }) is none
}

fn trail_of(functions: [Size]) -> List<Stop> {
  List.filled_by(functions.size, at => Stop { function: functions[at], line: at })
}

test "each function further out gets half as much, but at least a point" {
  trail = trail_of(List.filled_by(10, at => Size(9 - at)))
  expect credit([trail], 11).map(reasons => total(reasons))
    == [200, 100, 50, 25, 12, 6, 3, 1, 1, 1, 0]
}

test "a repeat is passed over, and the innermost frame gives the line" {
  expect credit([trail_of([2, 0, 1, 0, 1, 1])], 3) == [
    [Reason { points: 100, why: :led_to_crash(3) }],
    [Reason { points: 200, why: :crash(5) }],
    [Reason { points: 50, why: :led_to_crash(0) }],
  ]
}

type Id = Size where it < 5

test "a function has its highest reason, or the earliest of equals" (drawn: List<List<Id>>) {
  trails = List.filled_by(drawn.size, at => drawn[at].map(function => Stop { function, line: at }))
  evidence = credit(trails, 5)
  for function in 0..5 {
    var offers = List<Reason>()
    for line, ids in drawn {
      last = ids.find_last_where(id => id == function) else continue
      depth = Set.of(ids[last + 1..]).size
      why: Why = if depth == 0 { :crash(line) } else { :led_to_crash(line) }
      offers.push(Reason { points: [200, 100, 50, 25, 12][depth], why })
    }

    expect evidence[function] == offers.sorted_by(offer => -offer.points).first_items(1)
  }
}
