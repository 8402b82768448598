// Saves the pages in a folder, in place of those of an earlier run.
import io
import ./paper

// A file that has the name of one of the new pages, and that this program didn't make.
pub data InTheWay { name: Text }

fn file_name(number: Int) -> Text { "page-{number.zero_pad(3)}.svg" }

fn page_number(name: Str) -> Int? {
  number = try (try (try name.strip_prefix("page-")).strip_suffix(".svg")).to_int()
  if number >= 1 and name == file_name(number) { number } else { none }
}

fn is_our_page(path: Path) -> Bool {
  io.stat(path)?.kind == :file and io.read(path).starts_with(paper.signature)
}

// Both tests are needed. A broken link is only in the listing, and on a disk that ignores capitals,
// the listing may spell the name another way.
fn is_free(path: Path, is_listed: Bool) -> Bool { not is_listed and io.stat(path) is none }

pub fn save(folder: Path, pages: [Text]) {
  // No file is replaced or removed unless it was found to be one of our pages.
  claim before io.save(saved, _, _) {
    is_free(saved, _) returned true or is_our_page(saved) returned true
  }

  claim before io.remove(removed, _) { is_our_page(removed) returned true }
  claim never uses files except [files.read, io.make_folders, io.save, io.remove]
  claim if fails InTheWay(_) { io.save never called and io.remove never called }

  io.make_folders(folder)
  names = Set.of(io.list_names(folder))
  var paths = List<Path>()
  for index in 0..pages.size {
    name = file_name(index + 1)
    path: Path = "{folder}/{name}"
    if not (is_free(path, names.has(name)) or is_our_page(path)) { fail InTheWay { name } }
    paths.push(path)
  }

  // A page that's left over from a longer plan could be printed along with the new ones.
  var left_over = List<Path>()
  for name in names {
    number = page_number(name) else continue
    path: Path = "{folder}/{name}"
    if number > pages.size and is_our_page(path) { left_over.push(path) }
  }

  // Pages can be drawn again, so it isn't worth waiting for the disk after each one.
  for index, path in paths { io.save(path, pages[index], durable: false) }
  for path in left_over { io.remove(path, durable: false) }
}
