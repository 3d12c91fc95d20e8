// Saves a booklet's pages in a folder. Pages that an earlier run left there may show what this
// child skips, so they must never be found among the new ones.
import file_trees
import io
import system
import ./pages { Booklet }
import ./svg

// The folder has a file with a page's name that this program didn't draw.
pub data ForeignFile { name: Text }

pub ForeignFile is Shown {
  fn text(self) -> LogLine {
    "{system.unquoted_line(@name)} in that folder wasn't drawn by this program, so nothing was saved"
  }
}

pub fn save(folder: Path, booklet: Booklet) {
  claim before io.save_new(_, _, _) { remove_old_pages returned _ }

  // No file is written over, whichever names the disk takes to be the same.
  claim never uses files except [io.make_folders, io.lock, remove_old_pages, io.save_new]

  io.make_folders(folder)
  _lock = io.lock("{folder}/")
  remove_old_pages(folder)
  for number in 1..=booklet.pages.size {
    io.save_new("{folder}/page-{number}.svg", svg.page(booklet, number))
  }
}

fn remove_old_pages(folder: Path) {
  names = io.list_names(folder)
  for name in names.filter(name => is_page_name(name)) {
    if not io.read("{folder}/{name}").starts_with(svg.opening) { fail ForeignFile { name } }
  }

  for name in names.filter(name => is_page_name(name) or is_unfinished_page(name)) {
    io.remove("{folder}/{name}", durable: false)
  }

  // Even if there are none, since a run that was killed may have removed some and not synced.
  io.sync(folder)
}

// A Mac or Windows takes Page-1.svg to be page-1.svg.
fn is_page_name(name: Str) -> Bool {
  name.lower_ascii().strip_prefix("page-")?.strip_suffix(".svg")?.parse_digits(10) is not none
}

// A run that's killed while it saves a page leaves that page in a hidden file.
fn is_unfinished_page(name: Str) -> Bool {
  name.starts_with(".page-") and file_trees.is_unfinished(name)
}
