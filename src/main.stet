// The command: reads the options and the list of photos, and prints the best layouts.
import cli
import io
import system
import ./album { Album }
import ./breaks { Breaks }
import ./directions
import ./layouts
import ./leveling
import ./measure { Count, Sides, Spacing }
import ./photos { Listing }
import ./report
import ./search

// Lays photos out on album pages, in rows and columns with even gaps, without cropping any.
//
// FILE, or standard input, has a line for each photo, in story order:
//   [NAME] WIDTH:HEIGHT [favorite] [max=LONGER_SIDE]
//
// A line before a photo may say where pages begin:
//   new page      the next photo is the first on its page
//   new spread    the next photo is the first on an odd page
//   together N    the next N photos are on one page
//   own page [N]  the next N photos, or one, have a page to themselves
//
// With --level, where the blocks of photos on two facing pages are almost equally tall, the taller
// is shrunk to the height of the shorter, so that their top and bottom edges line up.
//
// Give every length in the same unit, such as millimeters.
data Options {
  file: cli.FileOrDash?,
  page: Sides,  // the size of one page, such as 300x200
  gap: Spacing,  // the space between photos
  margin: Spacing?,  // the least space at a page's edges (0 by default)
  pages: Count?,  // how many pages to fill (about one for every five photos by default)
  top: Count = 3,  // how many layouts to print
  level: Spacing?,  // level facing blocks whose heights differ by this or less (0 by default)
  decimals: report.Decimals?,  // round to this many places, instead of printing exact fractions
}

Options is cli.Cli {
  file as "FILE",
  page as "--page SIZE",
  gap as "--gap LENGTH",
  margin as "--margin LENGTH",
  level as "--level LENGTH"
}

type Refusal { exit_code: u8 = 2, message: Text }

fn refuse_line(line_number: Int, message: Str) -> Refusal {
  Refusal { message: "line {line_number}: {message}" }
}

fn read_listing(file: cli.FileOrDash?) -> Listing {
  input = io.reader_or_stdin(file?.path()).read_all() catch e { fail Refusal { message: "{e}" } }
  text = input.utf8() else fail Refusal { message: "the list of photos isn't UTF-8" }
  listing = photos.read_list(text) catch e { fail refuse_line(e.line_number, e.message) }
  if listing.story.is_empty() { fail Refusal { message: "the list has no photos" } }

  listing
}

fn breaks_in(listing: Listing) -> Breaks {
  claim if fails {
    every starts: List<Size> {
      not directions.are_obeyed(listing.directions, starts, listing.story.size)
    }
  }

  Breaks(listing.directions, listing.story.size) catch e {
    fail refuse_line(e.line_number, e.problem.message)
  }
}

fn page_count_for(breaks: Breaks, asked: Count?) -> Count {
  claim if fails { asked is some(wanted) and breaks.rules_out(wanted) }

  count = asked else return breaks.usual_page_count()
  if breaks.allows(count) { return count }
  if breaks.directions.is_empty() { fail Refusal { message: "there are more pages than photos" } }

  advice = "try --pages {breaks.nearest_allowed(count)}"
  fail Refusal {
    message: "the directions can't be obeyed on {count.with_noun("page", "pages")}; {advice}",
  }
}

fn album_for(breaks: Breaks, options: Options) -> Album {
  page_count = page_count_for(breaks, options.pages)
  book = Album { page: options.page, page_count, gap: options.gap, margin: options.margin else 0 }
  if not book.has_room() {
    fail Refusal { message: "the margin or the gap takes up the whole page" }
  }

  book
}

spec fn is_as_asked(book: Album, options: Options) -> Bool {
  book.page == options.page
    and book.gap == options.gap
    and book.margin == (options.margin else 0)
    and (options.pages is none or options.pages == book.page_count)
}

fn run(options: Options) -> Text {
  // The report gets ranked layouts of the list that was read, in the album that was asked for.
  claim before report.describe(ranked, book, _) {
    is_as_asked(book, options) and layouts.is_ranked(ranked) and 1 <= ranked.size <= options.top
  }

  claim before report.describe(ranked, book, _) {
    any read_listing(_) returned listing {
      every layout in ranked {
        layout.lays_out(listing.story, book) and layout.keeps_off_fold(book)
      }
    }
  }

  claim before report.describe(ranked, _, _) {
    any read_listing(_) returned listing {
      every layout in ranked { layout.obeys(listing.directions) }
    }
  }

  // Those are the layouts that were found, with full pages, and only leveled as that was asked for.
  claim before report.describe(ranked, book, _) {
    any search.best_layouts(_, _, _, _) returned found {
      (every layout in found { layout.has_full_pages(book) }) and match options.level {
        some(step) => leveling.are_leveled(ranked, found, step)
        none => ranked == found
      }
    }
  }

  // Nothing is rounded unless that was asked for, and layouts that were found are never withheld.
  claim before report.describe(_, _, decimals) { decimals == options.decimals }
  claim after search.best_layouts(_, _, _, _) returned found {
    found.is_empty() or report.describe(_, _, _) called
  }

  listing = read_listing(options.file)
  breaks = breaks_in(listing)
  book = album_for(breaks, options)
  chosen = search.best_layouts(listing.story, breaks, book, options.top)
  if chosen.is_empty() {
    fail Refusal { exit_code: 1, message: "found no layout; try a smaller gap or more pages" }
  }

  ranked = if options.level is some(step) { leveling.level(chosen, step) } else { chosen }
  report.describe(ranked, book, options.decimals)
}

fn main() -> u8 {
  options = cli.read<Options>("album") catch e { return cli.report(e) }
  output = run(options) catch refusal {
    return io.report(refusal.exit_code, "album: {system.unquoted_line(refusal.message)}")
  }

  io.with_stdout(add => add(output)) catch e { return io.report(3, "album: output was lost: {e}") }

  0
}
