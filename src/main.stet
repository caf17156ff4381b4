import cli
import file_details
import io
import system
import unix { Machine }
import ./book { Survey }
import ./census { Census }
import ./choice { LosesTooMuch }
import ./conversion { Conversion, Copier, Darkest, Strength, ordinary }
import ./pages { Page, PageError }
import ./report
import ./rules { was_seen_free_or_gray }
import ./scan_colors { Asked, AskedPaper, AskedPrint, Grain, ScanColors, usual_grain }
import ./settings { Settings }
import ./source { SourceError }
import ./writing

// A file is only ever changed by saving a gray page.
claim never uses files except [files.read, io.make_folders, writing.save]
claim never uses files except [files.read, io.make_folders, io.save_with]

// Only a gray picture is ever replaced, going by a look that's taken as its page is saved.
claim before io.save_with(path, _, _) inside pages.Page.save { was_seen_free_or_gray(path) }

// Pages are read more than once, which with a pipe would wait forever or give other bytes.
claim before io.open(path) { was_seen_as_a_file(path) }
claim before io.read(path, _) { was_seen_as_a_file(path) }

spec fn was_seen_as_a_file(path: Path) -> Bool {
  any io.stat(asked) returned some(stat) { asked == path and stat.kind is :file }
    or any file_details.metadata(asked, _) returned some(found) {
      asked == path and found.kind is :file
    }
}

// Converts a book's color pages to gray ones for a photocopier.
data Options {
  files: Files,                 // every page of the book
  out: cli.File,                // the folder to write the gray pages in
  format: pages.Format = :png,  // the kind of file to write
  saving: Strength = 15,        // how much to lighten a middle gray to save toner, in percent
  darkest: Darkest = 0,         // lift every gray below N to N, except pure black, to save toner
  darkening: Strength = 15,     // how much the copier darkens a middle gray, in percent
  pairs: Size = 10,             // list at most N pairs of colors that still merge
  paper: AskedPaper?,           // the paper's color, to make white: auto or six hex digits
  print: AskedPrint?,           // the print's color, to make black: auto or six hex digits
  grain: Grain?,                // how far the scanner strays from those colors, 10 unless given
} where grain is none or paper is not none or print is not none, "--grain needs --paper or --print"

type Files = List<cli.File> where it.size > 0

Options is cli.Cli {
  files as "PAGE",
  out as "-o --out FOLDER",
  format as "--format",
  paper as "--paper COLOR",
  print as "--print COLOR"
}

// Drafts only save time, so they leave most of the memory to other programs.
fn draft_room() -> Int {
  if Machine.memory() is :ok(memory) { memory.available / 4 } else { 0 }
}

// The pages' checksums come too, if the book had to be read for `auto`.
fn find_colors(options: Options, planned: [Page]) -> (ScanColors, List<u32>) {
  claim if succeeds { are_as_asked(result.0, options) }

  needs_census =
    options.paper is some(Asked { named: none }) or options.print is some(Asked { named: none })
  (census, checksums) = if needs_census {
    book.take_census(planned)
  } else {
    (Census(), List<u32>())
  }

  colors = ScanColors {
    paper: options.paper.map(asked => asked.named else census.paper()),
    print: options.print.map(asked => asked.named else census.print()),
    grain: options.grain else usual_grain,
  }

  (colors, checksums)
}

// Whether just the colors that were asked for are cleaned, and any that was named is the one used.
spec fn are_as_asked(colors: ScanColors, options: Options) -> Bool {
  colors.grain == (options.grain else 10)
    and (colors.paper is none) == (options.paper is none)
    and (colors.print is none) == (options.print is none)
    and (if options.paper?.named is some(named) { colors.paper == named })
    and (if options.print?.named is some(named) { colors.print == named })
}

// Whether this is the one conversion that was chosen, for the user's saving, darkest gray and
// copier.
spec fn was_chosen(conversion: Conversion, options: Options) -> Bool {
  any Survey.choose(survey, saving) returned chosen {
    chosen == conversion
      and saving == options.saving
      and chosen.darkest == options.darkest
      and survey.settings().copier.darkening == options.darkening
  }
}

fn convert_book(options: Options) {
  // One conversion is chosen, and it's the one on every page and in the report.
  claim Survey.choose.calls.size <= 1
  claim before writing.save(_, gray) { was_chosen(gray.conversion, options) }
  claim before report.on_choice(_, reported, _) { was_chosen(reported, options) }
  claim before report.on_merges(_, reported, _) { was_chosen(reported, options) }

  // Every page is cleaned for the colors that were asked for, and the report gives those.
  claim find_colors.calls.size <= 1
  claim before writing.save(_, gray) {
    any find_colors(_, _) returned found {
      are_as_asked(found.0, options) and gray.conversion.cleaning == found.0.cleaning()
    }
  }

  claim before report.on_colors(reported) {
    any find_colors(_, _) returned found { found.0 == reported }
  }

  // A book that's refused leaves no folder and no report.
  claim before io.make_folders(_) { Survey.choose returned _ }
  claim before io.write_stdout(_) { Survey.choose returned _ }

  // Nothing is saved until the whole book has been sampled, or with a conversion that loses more of
  // its unerased contrasts than ordinary brightness does with no cleaning or lifting.
  claim before writing.save(_, gray) {
    any book.survey(sampled, _, _, _, _) returned survey {
      sampled.size == options.files.size and survey.lost(gray.conversion) <= survey.lost(ordinary)
    }
  }

  claim if succeeds { writing.write_pages returned _ }

  planned = pages.plan(options.files, options.out.path(), options.format)
  (colors, checksums) = find_colors(options, planned)
  settings = Settings {
    copier: Copier { darkening: options.darkening },
    cleaning: colors.cleaning(),
    darkest: options.darkest,
  }

  var survey = book.survey(planned, checksums, options.saving, settings, draft_room())
  chosen = survey.choose(options.saving)
  io.make_folders(options.out.path())
  written = survey.write_pages(chosen)

  sections = [
    report.on_colors(colors) + report.on_choice(survey, chosen, options.saving),
    report.on_toner(written),
    report.on_merges(survey, chosen, options.pairs),
  ]
  io.write_stdout(sections.join("\n"))
}

fn refuse(message: Str) -> u8 { io.report(1, "graybook: {system.unquoted_line(message)}") }

fn main() -> u8 {
  options = cli.read<Options>("graybook") catch e { return cli.report(e) }
  convert_book(options) catch e {
    return match e {
      PageError(error) => refuse(error.message())
      SourceError(error) => refuse(error.message())
      LosesTooMuch(refusal) => refuse(report.on_refusal(refusal))
      io.Error(error) => io.report(1, "graybook: {error}")
    }
  }

  0
}
