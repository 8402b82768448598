// Saves the pages in a folder, in place of those of an earlier run.
import io
import ./paper

// A file that has the name of one of the new pages, and that this program didn't make.
pub data InTheWay { name: Text }

fn file_name(number: Int) -> Text { "page-{number.zero_pad(3)}.svg" }

fn page_number(name: Str) -> Int? {
  number = try (try (try name.strip_prefix("page-")).strip_suffix(".svg")).to_int()
  if number >= 1 and name == file_name(number) { number } else { none }
}

fn is_our_page(path: Path) -> Bool {
  io.stat(path)?.kind == :file and io.read(path).starts_with(paper.signature)
}

pub fn save(folder: Path, pages: [Text]) {
  io.make_folders(folder)

  // A page that's left over from a longer plan could be printed along with the new ones.
  var left_over = List<Text>()
  for name in io.list_names(folder) {
    number = page_number(name) else continue
    is_ours = is_our_page("{folder}/{name}")
    if number <= pages.size and not is_ours { fail InTheWay { name } }
    if number > pages.size and is_ours { left_over.push(name) }
  }

  // Pages can be drawn again, so it isn't worth waiting for the disk after each one.
  for index, page in pages {
    io.save("{folder}/{file_name(index + 1)}", page, durable: false)
  }

  for name in left_over { io.remove("{folder}/{name}", durable: false) }
}
