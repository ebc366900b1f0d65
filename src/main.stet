// The command: reads the options and the list of photos, and prints the result.
import cli
import io
import system
import ./photos

// Lays photos out on album pages, in rows and columns with even gaps, without cropping any.
//
// FILE, or standard input, has a line for each photo, in story order:
//   [NAME] WIDTH:HEIGHT [favorite] [max=LONGER_SIDE]
data Options { file: cli.FileOrDash? }

Options is cli.Cli { file as "FILE" }

fn refuse(message: Str) -> u8 { io.report(2, "album: {system.unquoted_line(message)}") }

fn main() -> u8 {
  options = cli.read<Options>("album") catch e { return cli.report(e) }
  input = io.reader_or_stdin(options.file?.path()).read_all() catch e { return refuse("{e}") }
  text = input.utf8() else return refuse("the list of photos isn't UTF-8")
  story = photos.read_list(text) catch e {
    return refuse("line {e.line_number}: {e.problem.message}")
  }

  if story.is_empty() { return refuse("the list has no photos") }

  Console.print(story.size.with_noun("photo", "photos"))
  0
}
