// quilt-order [FILE] [--per-sitting N] [--pages FOLDER]
// quilt-order [FILE] --seams
//
// Exits with 1 for a mistake in the layout or the list of seams, with 2 if the command line is
// wrong or the file can't be read, and with 3 if the output can't be written.
import cli
import io
import system
import ./assembly { Assembly }
import ./booklet
import ./instructions
import ./layout { Layout }
import ./listing
import ./page_files
import ./planning { Limit }
import ./rows
import ./rules
import ./stars
import ./tracing { Traced }
import ./typing

// The N of --per-sitting, which may have any number of digits.
data StepCount { limit: Limit }

StepCount is Shown {
  fn text(self) -> Text { "{@limit}" }
}

StepCount is FromText {
  misfit = "must be a whole number, 1 or more"

  fn read(text: Str) -> StepCount? {
    if text.is_empty() or not text.bytes.all(byte => byte.is_digit()) { return none }

    // No sitting could reach a number that's too large for an Int.
    StepCount { limit: try Limit.of(text.parse_digits(10) else Int.max_value()) }
  }
}

// Works out which patches of a quilt to join first. FILE, or standard input, has the line
// "layout:" and then a row of squares on each line, as in: apron, sky / goose, tie. Or it lists one
// straight seam on each line, with the patches along its two sides in order: apron, tie | scarf
data Options {
  file: cli.FileOrDash?,
  pages: cli.File?,         // also save large-print SVG pages in this folder
  per_sitting: StepCount?,  // split any sitting that has more than N steps
  seams: Bool,              // print a layout's list of seams instead of the order
}
  where not seams or pages is none, "--seams prints no order, so it can't be used with --pages",
    not seams or per_sitting is none,
    "--seams prints no order, so it can't be used with --per-sitting"

Options is cli.Cli {
  file as "FILE", pages as "--pages FOLDER", per_sitting as "--per-sitting N"
}

data Failure { exit_code: u8, message: Text }

fn read_list(file: cli.FileOrDash?) -> Text {
  path = if file is some(named) { named.path() } else { none }
  bytes = io.reader_or_stdin(path).read_all() catch e {
    fail Failure { exit_code: 2, message: "{e}" }
  }

  bytes.utf8()
    else fail Failure { exit_code: 2, message: "the list has to be saved as plain text, in UTF-8" }
}

fn lines_in(file: Str) -> List<Text> { typing.lines_of(file.trim_prefix("\u{feff}")) }

// There's none if the lines are a list of seams.
fn read_layout(lines: [Text]) -> Traced? {
  start = try rows.find_layout(lines)
  typed = rows.parse(lines, start) catch e { fail Failure { exit_code: 1, message: e.message() } }
  laid_out = Layout.of(typed) catch e { fail Failure { exit_code: 1, message: e.message() } }
  tracing.trace(laid_out, stars.choose(laid_out))
}

fn print(text: Str) {
  io.with_stdout(add => add(text)) catch e {
    fail Failure { exit_code: 3, message: "the output is incomplete: {e.text()}" }
  }
}

fn save_pages(folder: Path, assembled: Assembly, traced: Traced?) {
  pages = booklet.pages(assembled, traced)
  page_files.save(folder, pages) catch e {
    message = match e {
      page_files.InTheWay(file) => "{file.name} is already in that folder, and isn't a page from this program. Move it, or choose another folder"
      io.Error(reason) => "the pages weren't all saved: {reason}"
    }

    fail Failure { exit_code: 3, message }
  }

  io.print_error("Saved {pages.size.with_noun("page", "pages")}.")
}

// `lines` are a list of seams, which is the layout's if there is one.
fn give_order(lines: [Text], traced: Traced?, options: Options) {
  // A list that's refused gets no order and no pages.
  claim before page_files.save(_, _) { planning.plan returned _ }
  claim before instructions.plain_text(_) { planning.plan returned _ }
  claim never uses files except [files.read, page_files.save]

  // The order and the pages are made from a plan that keeps to the limit.
  claim before assembly.assemble(given) {
    if options.per_sitting is some(count) { rules.no_sitting_is_over(given.steps, count.limit) }
  }

  quilt = listing.parse_lines(lines) catch e { fail Failure { exit_code: 1, message: e.message() } }
  var plan = planning.plan(quilt) catch e {
    whose_lines = if traced is none { "" } else { "in the list that --seams prints, " }
    fail Failure { exit_code: 1, message: whose_lines + e.message() }
  }

  if options.per_sitting is some(count) { plan = plan.paced(count.limit) }
  assembled = assembly.assemble(plan)
  if options.pages is some(folder) { save_pages(folder.path(), assembled, traced) }
  print(instructions.plain_text(assembled))
}

fn run(options: Options) {
  // After a mistake in a list or a layout, nothing has been printed or saved.
  claim if fails Failure { exit_code: 1, .. } {
    print never called and page_files.save never called
  }

  claim never uses files except [files.read, page_files.save]

  lines = lines_in(read_list(options.file))
  traced = read_layout(lines) else {
    if not options.seams { return give_order(lines, none, options) }
    fail Failure { exit_code: 2, message: "--seams is for a layout, which has a line layout:" }
  }

  // A layout is planned from the very text that --seams prints, so the two get the same order.
  list = traced.list()
  if options.seams { print(list) } else { give_order(lines_in(list), traced, options) }
}

fn main() -> u8 {
  options = cli.read<Options>("quilt-order") catch e { return cli.report(e) }
  run(options) catch failure {
    return io.report(failure.exit_code, "quilt-order: {system.unquoted_line(failure.message)}")
  }

  0
}
