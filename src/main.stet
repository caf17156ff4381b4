import cli
import cores
import io
import system
import ./conversion { Conversion, Strength, ordinary }
import ./pages { PageError }
import ./render

// Converts a book's color pages to gray ones for a photocopier.
data Options {
  files: Files,           // every page of the book
  out: cli.File,          // the folder to write the gray pages in
  saving: Strength = 15,  // how much to lighten a middle gray to save toner, in percent
}

type Files = List<cli.File> where it.size > 0

Options is cli.Cli { files as "PAGE", out as "-o --out FOLDER" }

fn convert_book(options: Options) {
  book = pages.plan(options.files, options.out.path())
  chosen = Conversion { ..ordinary, saving: options.saving }
  io.make_folders(options.out.path())
  _ = cores.map(book, page => page.save(render.to_gray(page.load(), chosen)))
}

fn main() -> u8 {
  options = cli.read<Options>("graybook") catch e { return cli.report(e) }
  convert_book(options) catch e {
    return match e {
      PageError(error) => io.report(1, "graybook: {system.unquoted_line(error.message())}")
      io.Error(error) => io.report(1, "graybook: {error}")
    }
  }

  0
}
