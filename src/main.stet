// quilt-order [FILE] [--pages FOLDER]
//
// Exits with 1 for a mistake in the list of seams, with 2 if the command line is wrong or the list
// can't be read, and with 3 if the output can't be written.
import cli
import io
import system
import ./assembly { Assembly }
import ./booklet
import ./instructions
import ./listing
import ./page_files
import ./planning

// Works out which patches of a quilt to join first. FILE, or standard input, lists one straight
// seam on each line, with the patches along its two sides in order: apron, tie | scarf
data Options {
  file: cli.FileOrDash?,
  pages: cli.File?,  // also save large-print SVG pages in this folder
}

Options is cli.Cli { file as "FILE", pages as "--pages FOLDER" }

data Failure { exit_code: u8, message: Text }

fn read_list(file: cli.FileOrDash?) -> Text {
  path = if file is some(named) { named.path() } else { none }
  bytes = io.reader_or_stdin(path).read_all() catch e {
    fail Failure { exit_code: 2, message: "{e}" }
  }

  text = bytes.utf8()
    else fail Failure { exit_code: 2, message: "the list has to be saved as plain text, in UTF-8" }

  text.trim_prefix("\u{feff}")
}

fn save_pages(folder: Path, assembled: Assembly) {
  pages = booklet.pages(assembled)
  page_files.save(folder, pages) catch e {
    message = match e {
      page_files.InTheWay(file) => "{file.name} is already in that folder, and isn't a page from this program. Move it, or choose another folder"
      io.Error(reason) => "the pages weren't all saved: {reason}"
    }

    fail Failure { exit_code: 3, message }
  }

  io.print_error("Saved {pages.size.with_noun("page", "pages")}.")
}

fn run(options: Options) {
  // A list that's refused gets no order and no pages.
  claim before page_files.save(_, _) { planning.plan returned _ }
  claim before instructions.plain_text(_) { planning.plan returned _ }
  claim never uses files except [files.read, page_files.save]

  list = read_list(options.file)
  quilt = listing.parse(list) catch e { fail Failure { exit_code: 1, message: e.message() } }
  plan = planning.plan(quilt) catch e { fail Failure { exit_code: 1, message: e.message() } }
  assembled = assembly.assemble(plan)
  if options.pages is some(folder) { save_pages(folder.path(), assembled) }
  io.with_stdout(add => add(instructions.plain_text(assembled))) catch e {
    fail Failure { exit_code: 3, message: "the output is incomplete: {e.text()}" }
  }
}

fn main() -> u8 {
  options = cli.read<Options>("quilt-order") catch e { return cli.report(e) }
  run(options) catch failure {
    return io.report(failure.exit_code, "quilt-order: {system.unquoted_line(failure.message)}")
  }

  0
}
