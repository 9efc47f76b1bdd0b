// Examples of the order of cleanup.

import cyclefree { Freed, Group, Handle, OrderedHeap }
import ./closing { Closer, FakeCloser, Resource }

// An object's value starts as its name.
type Scene { heap: OrderedHeap<Text> = OrderedHeap.new(), handles: Map<Text, Handle<Text>> = Map() }

// Inserts the objects in order, makes links such as "a>b", and then keeps only the roots named.
fn Scene.new(names: Str, links: Str, roots: Str, slots: Size = 3) -> Scene {
  var scene = Scene {}
  for name in names.words() { scene.insert(name, slots) }
  scene.link(links)
  for name in names.words() {
    if not roots.words().has(name) { expect scene.unroot(name) == "" }
  }

  scene
}

fn Scene.at(self, name: Str) -> Handle<Text> { @handles.get(name) else panic("no such name") }

fn Scene.insert(edit self, name: Str, slots: Size) { @handles[name] = @heap.insert(name, slots) }

// Each link goes in its owner's first empty slot.
fn Scene.link(edit self, links: Str) {
  for link in links.words() {
    [owner, target] = link.split('>').map(name => @at(name)) else panic("a link has two ends")
    var slot = 0
    while @heap.target(owner, slot) is not none { slot += 1 }
    expect @heap.link(owner, slot, target).is_empty()
  }
}

fn Scene.unroot(edit self, name: Str) -> Text { shown(@heap.unroot(@at(name))) }

fn Scene.mark(edit self, names: Str) {
  for name in names.words() { @heap.mark_late(@at(name)) }
}

fn Scene.late_names(self) -> Text {
  @handles.keys().filter(name => @heap.is_late(@at(name))).join(" ")
}

fn shown(groups: [Group<Text>]) -> Text {
  groups.map(group => "[{group.map(member => member.value).join(", ")}]").join(" ")
}

test "a writer comes before its file, whatever their ages and widths" {
  var scene = Scene {}
  writer_slots = each(1, 9)
  for name in each("writer file", "file writer").words() {
    scene.insert(name, if name == "writer" { writer_slots } else { 0 })
  }

  scene.link("writer>file")
  expect scene.unroot("file") == ""
  for _ in 0..each(0, 100) { scene.insert("other", 0) }
  expect scene.unroot("writer") == "[writer] [file]"
}

test "an object waits for all that link to it" {
  var scene = Scene.new(
    "app transaction statement connection",
    "app>statement statement>connection statement>transaction transaction>connection",
    roots: "app",
  )

  expect shown(scene.heap.unlink(scene.at("app"), 0)) == "[statement] [transaction] [connection]"
  expect scene.heap.size == 1
}

test "a ring is one group, and a link to itself changes nothing" {
  names = "dialog window font button"
  links = "dialog>window window>button button>window button>font font>font"
  var scene = Scene.new(names, links, roots: "dialog")
  expect scene.unroot("dialog") == "[dialog] [button, window] [font]"

  scene = Scene.new(names, links, roots: "dialog font")
  expect scene.unroot("dialog") == "[dialog] [button, window]"
  expect scene.unroot("font") == "[font]"
}

test "of the groups that could come next, the one with the newest member does" {
  var scene = Scene.new("top a b c d e f", "top>b top>c top>d b>e e>b e>a d>f", roots: "top")
  expect scene.unroot("top") == "[top] [e, b] [d] [f] [c] [a]"
}

test "a member has its handle and its latest value, and reused memory doesn't make it older" {
  var scene = Scene.new("x p", "", roots: "x p")
  expect scene.unroot("x") == "[x]"
  scene.insert("q", 1)
  scene.link("p>q q>p")
  (x, p, q) = (scene.at("x"), scene.at("p"), scene.at("q"))
  if edit scene.heap.get(p) is some(value) { value = "P" }
  expect scene.heap.unroot(q).is_empty()
  expect scene.heap.unroot(q) fails :not_rooted
  expect scene.heap.unroot(p)
    == [[Freed { handle: q, value: "q" }, Freed { handle: p, value: "P" }]]
  expect scene.heap.get(p) is none and scene.heap.get(q) is none and p != x and q != x
}

test "pointing a slot further down a chain frees what it skips" {
  var scene = Scene.new("app third second first", "app>first first>second second>third", "app")
  expect shown(scene.heap.link(scene.at("app"), 0, scene.at("third"))) == "[first] [second]"
  expect scene.heap.size == 2
}

test "clearing returns everything in order, and leaves no roots for later objects" {
  names = "writer file log timer"
  var scene = Scene.new(names, "writer>file file>log", roots: names)
  for _ in 1..300 { scene.heap.root(scene.at("log")) }
  expect shown(scene.heap.clear()) == "[timer] [writer] [file] [log]" and scene.heap.size == 0
  expect scene.heap.clear().is_empty()

  for object in List.filled_by(4, _ => scene.heap.insert("later", 1)) {
    for _ in 0..299 { scene.heap.root(object) }
    expect scene.heap.root_count(object) == 300
  }

  expect names.words().all(name => scene.heap.get(scene.at(name)) is none)
}

test "the link that was cut makes no ring of what it held" {
  var scene = Scene.new("app a b", "app>a a>b b>app", roots: "app")
  expect shown(scene.heap.unlink(scene.at("app"), 0)) == "[a] [b]"
}

test "a late log comes back last, though it's the newest" {
  var scene = Scene.new("writer file log", "writer>file", roots: "writer log")
  var unmarked = copy scene
  scene.mark("log")
  expect shown(scene.heap.clear()) == "[writer] [file] [log]"
  expect shown(unmarked.heap.clear()) == "[log] [writer] [file]"
}

test "late objects come newest first, whichever was marked first" {
  links = "app>cache app>metrics app>socket app>log"
  var scene = Scene.new("app cache metrics socket log", links, roots: "app", slots: 4)
  scene.mark(each("log metrics", "metrics log"))
  expect scene.unroot("app") == "[app] [socket] [cache] [log] [metrics]"
}

test "marks count when a slot is emptied or pointed elsewhere" {
  var scene = Scene.new("app session cache log", "app>session session>cache session>log", "app")
  scene.mark("log")
  app = scene.at("app")
  groups = if each(false, true) { scene.heap.link(app, 0, app) } else { scene.heap.unlink(app, 0) }
  expect shown(groups) == "[session] [cache] [log]" and scene.heap.size == 1
}

test "links and rings among late objects count as they do among others" {
  var scene = Scene.new("job audit log", "audit>log", roots: "job audit")
  scene.mark("audit log")
  var ringed = copy scene
  ringed.link("log>audit")
  expect shown(scene.heap.clear()) == "[job] [audit] [log]"
  expect shown(ringed.heap.clear()) == "[job] [log, audit]"
}

test "marks aren't counted, and don't change an object's age" {
  var scene = Scene.new("a b c", "", roots: "a b c")
  scene.mark("b b")
  scene.heap.unmark_late(scene.at("c"))
  var undone = copy scene
  undone.heap.unmark_late(undone.at("b"))
  expect scene.late_names() == "b" and undone.late_names() == ""
  expect shown(scene.heap.clear()) == "[c] [a] [b]"
  expect shown(undone.heap.clear()) == "[c] [b] [a]"
}

test "a mark keeps nothing alive, and doesn't pass to an object that reuses the memory" {
  var scene = Scene.new("job log", "", roots: "job log")
  log = scene.at("log")
  scene.mark("log")
  expect scene.unroot("log") == "[log]"
  is_reused = each(false, true)
  if is_reused { scene.insert("next", 3) }
  expect scene.heap.unmark_late(log) fails :freed
  expect scene.heap.mark_late(log) fails :freed
  expect scene.heap.is_late(log) fails :freed
  if not is_reused { scene.insert("next", 3) }
  expect not scene.heap.is_late(scene.at("next"))
  expect shown(scene.heap.clear()) == "[next] [job]"
}

fn cleared(names: Str, links: Str, late: Str) -> Text {
  var scene = Scene.new(names, links, roots: names)
  scene.mark(late)
  shown(scene.heap.clear())
}

test "a late object still comes before what it leads to, but after everything else" {
  names = each("job file log", "log file job", "file job log")
  expect cleared(names, "log>file", late: "log") == "[job] [log] [file]"
}

test "a ring with a late member stays one group, which waits, and has that member last" {
  expect cleared("job a log b audit", "a>log log>b b>audit audit>a", late: "log audit")
    == "[job] [b, a, audit, log]"
}

test "a late object that leads to no unmarked one comes after them all" {
  expect cleared("file audit log", "audit>file", late: "audit log") == "[audit] [file] [log]"
  expect cleared("file a b log", "b>a a>file", late: "a b log") == "[b] [a] [file] [log]"
  expect cleared("job audit log", "job>audit audit>job", late: "audit log") == "[job, audit] [log]"
}

// README.md gives this advice.
test "marking a log's file too keeps the log open for a newer late object" {
  names = "job file log metrics"
  expect cleared(names, "log>file", late: "log metrics") == "[job] [log] [file] [metrics]"
  expect cleared(names, "log>file", late: "log metrics file") == "[job] [metrics] [log] [file]"
}

test "of late objects that lead to unmarked ones, the newest goes first" {
  expect cleared("x y a b", "a>y b>x", late: "a b") == "[b] [x] [a] [y]"
  expect cleared("x y a b", "a>y y>a b>x x>b", late: "a b") == "[x, b] [y, a]"
}

// The links would allow [metrics] [socket] [log] [config].
test "a late object isn't always held back as far as its links allow" {
  links = "log>config metrics>config metrics>socket"
  expect cleared("config socket metrics log", links, late: "log metrics")
    == "[log] [metrics] [socket] [config]"
}

test "a survivor's mark, or a link to a survivor, has no bearing on the order" {
  var scene = Scene.new("file top audit log", "top>audit top>log audit>file", roots: "top file")
  scene.mark(each("audit log", "audit log file"))
  expect scene.unroot("top") == "[top] [log] [audit]"
}

unique type Ticket { number: Int }

fn Ticket.spend(take self) -> Int { @number }

test "values that can't be copied can be changed in place, and taken from their groups" {
  var heap = OrderedHeap<Ticket>.new(), spent = List<Int>()
  tickets = List.filled_by(3, number => heap.insert(Ticket { number }, 0))
  if edit heap.get(tickets[1]) is some(ticket) { ticket.number = 7 }
  heap.each((object, ticket) => { expect (ticket.number == 7) == (object == tickets[1]) })
  for group in take heap.clear() {
    for member in take group { spent.push(member.value.spend()) }
  }

  expect spent == [2, 7, 0]
}

test "a value of none isn't taken for a freed object" {
  var heap = OrderedHeap<Int?>.new(), visited = List<Int?>()
  object = heap.insert(none, 0)
  heap.each((_, value) => visited.push(value))
  expect heap.get(object) is some(none) and visited == [none]
  expect heap.clear() == [[Freed<Int?> { handle: object, value: none }]]
}

data Found { value: Int }

test "an insert that's refused adds nothing, and each stops at its closure's first failure" {
  var heap = OrderedHeap<Int>.new()
  expect heap.insert(9, each(0xffff_ffff, 1 << 40)) fails :full
  for n in [3, 8, 10] { _ = heap.insert(n, 0) }
  expect heap.size == 3
  expect heap.each((_, value) => if value > 5 { fail Found { value } }) fails Found { value: 8 }
}

test "dropping the groups runs their values' own cleanups in order" with Closer = FakeCloser {} {
  var heap = OrderedHeap<Resource>.new()
  files = ["a", "b", "c"].map(name => heap.insert(Resource(name), 1))
  _ = heap.link(files[0], 0, files[2])
  expect Closer.closed.is_empty()
  _ = heap.clear()
  expect Closer.closed == ["b", "a", "c"]
}
