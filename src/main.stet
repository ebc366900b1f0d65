// The command: reads the options and the list of photos, and prints the best layouts.
import cli
import io
import system
import ./album { Album }
import ./breaks { Breaks }
import ./layouts
import ./measure { Count, Sides, Spacing }
import ./photos { Photo }
import ./report
import ./search

const photos_per_spread = 10

// Lays photos out on album pages, in rows and columns with even gaps, without cropping any.
//
// FILE, or standard input, has a line for each photo, in story order:
//   [NAME] WIDTH:HEIGHT [favorite] [max=LONGER_SIDE]
//
// Give every length in the same unit, such as millimeters.
data Options {
  file: cli.FileOrDash?,
  page: Sides,                 // the size of one page, such as 300x200
  gap: Spacing,                // the space between photos
  margin: Spacing?,            // the least space at a page's edges (0 by default)
  pages: Count?,               // how many pages to fill (two for every ten photos by default)
  top: Count = 3,              // how many layouts to print
  decimals: report.Decimals?,  // round to this many places, instead of printing exact fractions
}

Options is cli.Cli {
  file as "FILE", page as "--page SIZE", gap as "--gap LENGTH", margin as "--margin LENGTH"
}

type Refusal { exit_code: u8 = 2, message: Text }

fn read_story(file: cli.FileOrDash?) -> List<Photo> {
  input = io.reader_or_stdin(file?.path()).read_all() catch e { fail Refusal { message: "{e}" } }
  text = input.utf8() else fail Refusal { message: "the list of photos isn't UTF-8" }
  story = photos.read_list(text) catch e {
    fail Refusal { message: "line {e.line_number}: {e.problem.message}" }
  }

  if story.is_empty() { fail Refusal { message: "the list has no photos" } }

  story
}

fn album_for(photo_count: Size, options: Options) -> Album {
  page_count = options.pages else min(2 * photo_count.ceil_div(photos_per_spread), photo_count)
  if page_count > photo_count { fail Refusal { message: "there are more pages than photos" } }

  book = Album { page: options.page, page_count, gap: options.gap, margin: options.margin else 0 }
  if not book.has_room() {
    fail Refusal { message: "the margin or the gap takes up the whole page" }
  }

  book
}

spec fn is_as_asked(book: Album, options: Options) -> Bool {
  book.page == options.page
    and book.gap == options.gap
    and book.margin == (options.margin else 0)
    and (options.pages is none or options.pages == book.page_count)
}

fn run(options: Options) -> Text {
  // The report gets ranked layouts of the list that was read, in the album that was asked for.
  claim before report.describe(ranked, book, _) {
    is_as_asked(book, options) and layouts.is_ranked(ranked) and 1 <= ranked.size <= options.top
  }

  claim before report.describe(ranked, book, _) {
    any read_story(_) returned story {
      every layout in ranked { layout.lays_out(story, book) and layout.keeps_off_fold(book) }
    }
  }

  // Nothing is rounded unless that was asked for, and layouts that were found are never withheld.
  claim before report.describe(_, _, decimals) { decimals == options.decimals }
  claim after search.best_layouts(_, _, _, _) returned found {
    found.is_empty() or report.describe(found, _, _) called
  }

  story = read_story(options.file)
  book = album_for(story.size, options)
  breaks = Breaks([], story.size) catch _ { panic("it takes directions to clash") }
  ranked = search.best_layouts(story, breaks, book, options.top)
  if ranked.is_empty() {
    fail Refusal { exit_code: 1, message: "found no layout; try a smaller gap or more pages" }
  }

  report.describe(ranked, book, options.decimals)
}

fn main() -> u8 {
  options = cli.read<Options>("album") catch e { return cli.report(e) }
  output = run(options) catch refusal {
    return io.report(refusal.exit_code, "album: {system.unquoted_line(refusal.message)}")
  }

  io.with_stdout(add => add(output)) catch e { return io.report(3, "album: output was lost: {e}") }

  0
}
