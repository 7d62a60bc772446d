// Saves a book as a folder of SVG files.
import io
import ./atlas { Atlas }
import ./index_sheets
import ./map_page
import ./overview

const overview_file = "overview.svg"

fn page_file(number: Int) -> Text { "page-{number.zero_pad(3)}.svg" }

fn index_file(number: Int) -> Text { "index-{number.zero_pad(3)}.svg" }

fn path_of(folder: Path, name: Str) -> Path { "{folder}/{name}" }

// Returns whether a book could have a file with exactly this name.
fn is_book_file(name: Str) -> Bool {
  if name == overview_file { return true }
  number = name.trim_suffix(".svg").cut('-').1?.to_int() else return false
  number >= 1 and (name == page_file(number) or name == index_file(number))
}

fn remove_sheet(folder: Path, name: Str) {
  proved require is_book_file(name)

  claim if succeeds { io.remove(path_of(folder, name), _) returned _ }

  io.remove(path_of(folder, name))
}

// How many had no room for a name: a site on its page, or a branch on the overview.
pub data Unnamed { sites: Int, branches: Int }

// Removes any earlier book first. If a run is cut short, the folder then has part of one book, and
// never a page whose match line leads into another.
pub fn save(folder: Path, atlas: Atlas) -> Unnamed {
  claim before io.remove(_, _) { not io.save called }
  claim before io.list_names(_) { io.lock returned _ }

  // Only a book's own files are removed.
  claim never uses files except [io.make_folders, io.lock, io.list_names, io.save, remove_sheet]

  // Nothing is saved until each book file that's listed in the folder has gone.
  claim before io.save(_, _) {
    last io.list_names(folder) returned names and every name in names {
      if is_book_file(name) { io.remove(path_of(folder, name), _) returned _ }
    }
  }

  io.make_folders(folder)
  _lock = io.lock("{folder}/")  // Two runs at once take turns.

  // The overview goes first and comes back last, so a folder that has one has a whole book.
  remove_sheet(folder, overview_file)
  for name in io.list_names(folder) {
    if is_book_file(name) { remove_sheet(folder, name) }
  }

  var unnamed_sites = 0
  for number in 1..=atlas.book.pages.size {
    drawing = map_page.draw(atlas, number)
    io.save(path_of(folder, page_file(number)), drawing.file)
    unnamed_sites += drawing.unnamed_sites
  }

  for at, sheet in index_sheets.draw(atlas) { io.save(path_of(folder, index_file(at + 1)), sheet) }
  whole = overview.draw(atlas)
  io.save(path_of(folder, overview_file), whole.file)
  Unnamed { sites: unnamed_sites, branches: whole.unnamed_branches }
}

test "only a book's own names count as its files" {
  expect is_book_file(each("page-001.svg", "page-1234.svg", "index-002.svg", "overview.svg"))
  expect not is_book_file(
    each("page-1.svg", "page-000.svg", "page-001", "my-001.svg", "page-x.svg")
  )
}
