import sim
import system { FakeDisk }
import ./reading

with Fs, Disk, FileInfo, FileControl = FakeDisk.new()

// Each page holds two steps.
fn booklet_of(title: Str, page_count: Int) -> Booklet {
  text = List.filled_by(2 * page_count, index => "step s{index}, picture comb: Comb\n").join("")
  pages.lay_out(title, reading.parse(text).path, :a4, 1)
}

fn pages_with(title: Str) -> Int {
  Fs.files.count((name, bytes) => name.ends_with(".svg") and bytes.contains(">{title}<"))
}

test "a shorter booklet replaces all of a longer one, and leaves other files alone" {
  save("out", booklet_of("Old", 3))
  io.save("out/page-notes.svg", "mine")
  save("out", booklet_of("New", 2))
  expect io.list_names("out") == ["page-1.svg", "page-2.svg", "page-notes.svg"]
  expect pages_with("Old") == 0 and pages_with("New") == 2
}

test "someone else's page is never replaced or removed" {
  save("out", booklet_of("Old", 1))
  name = each("page-1.svg", "page-7.svg")
  io.save("out/{name}", "<svg/>")
  before = copy Fs.files
  expect save("out", booklet_of("New", 2)) fails ForeignFile { .. }
  expect Fs.files == before
}

fn is_unmixed() -> Bool { pages_with("Old") == 0 or pages_with("New") == 0 }

test "old pages are never found among new ones, whatever fails" {
  save("out", booklet_of("Old", 3))
  new = booklet_of("New", 2)
  always(is_unmixed, () => {
    simulate(() => sim.with_crashes(() => {
      save("out", new) catch _ { return }
      expect pages_with("New") == 2
    }))

    Disk.restart(Sim.below(9))
  })

  expect is_unmixed()
}

test "a page that a killed run was still saving is removed too" {
  // A real run left a file of this name.
  Fs.files["out/.page-20.svg.3e02b5eedc4f0613.saving~"] =
    svg.page(booklet_of("Old", 1), 1).into_bytes()
  Fs.files["out/.page-20.svg.notes"] = []
  save("out", booklet_of("New", 1))
  expect io.list_names("out") == [".page-20.svg.notes", "page-1.svg"]
}

test "a save that succeeds leaves its own pages and nothing else, however earlier ones ended" {
  booklets = [booklet_of("One", 1), booklet_of("Three", 3)]
  simulate(() => sim.with_crashes(() => {
    // After a crash, the shorter one is saved over whatever the longer one left.
    for booklet in booklets {
      save("out", booklet) catch _ { continue }
      expect Fs.files.size == booklet.pages.size
      expect pages_with(booklet.title.lines[0]) == booklet.pages.size
    }
  }))
}

test "someone else's Page-1.svg is kept on a disk that ignores case" {
  Fs.ignores_case = true
  io.make_folders("out")
  io.save("out/Page-1.svg", "<svg/>")
  expect save("out", booklet_of("New", 1)) fails ForeignFile { .. }
  expect io.read_text("out/Page-1.svg") == "<svg/>"
}

test "a page is known by its name in any case, whoever drew it" (
  capitals: [Bool; 10],
  ignores_case: Bool,
) {
  Fs.ignores_case = ignores_case
  var name = ""
  for at, letter in each("page-1.svg", "page-2.svg").char_list() {
    name.add(if capitals[at] { "{letter}".upper_ascii() } else { "{letter}" })
  }

  Fs.files["out/{name}"] = copy "<svg/>".bytes
  before = copy Fs.files
  expect save("out", booklet_of("New", 1)) fails ForeignFile { .. }
  expect Fs.files == before

  io.save("out/{name}", svg.page(booklet_of("Old", 1), 1))
  save("out", booklet_of("New", 1))
  expect io.list_names("out") == ["page-1.svg"] and pages_with("New") == 1
}
