// The words that the command prints.
import printf
import ./book { Survey }
import ./choice { LosesTooMuch }
import ./contrast { Contrast }
import ./conversion { Conversion, Strength }
import ./merges { Merge }
import ./pages { Page }
import ./scan_colors { ScanColors }
import ./toner
import ./writing { WrittenPage }

// Is empty if the book wasn't cleaned.
pub fn on_colors(colors: ScanColors) -> Text {
  named = match (colors.paper, colors.print) {
    (some(paper), some(print)) => "Paper is {paper.hex()} and print is {print.hex()}"
    (some(paper), none) => "Paper is {paper.hex()}"
    (none, some(print)) => "Print is {print.hex()}"
    (none, none) => return ""
  }

  "{named}, with a grain of {colors.grain}.\n"
}

pub fn on_choice(survey: Survey, chosen: Conversion, wanted_saving: Strength) -> Text {
  weights = chosen.weights
  var text = "Gray is {share(weights.red)} red, {share(weights.green)} green and "
    + "{share(weights.blue)} blue, the best of {choice.weightings.size} weightings.\n"
  if chosen.saving < wanted_saving {
    text.add("The saving was lowered from {wanted_saving} to {chosen.saving} to keep contrasts.\n")
  }

  if chosen.darkest > 0 { text.add("Dark grays are lifted to {chosen.darkest}.\n") }

  text.add("Contrasts lost: {survey.trial.lost(chosen).with_commas()} ")
  text.add("of {survey.pages.sum(page => page.count).with_commas()} sampled ")
  text.add("(ordinary brightness: {survey.trial.allowed().with_commas()})\n")
  text + on_erased(survey)
}

fn on_erased(survey: Survey) -> Text {
  for sampled in survey.pages {
    if sampled.erased is some(erased) {
      count = survey.pages.sum(page => page.erased?.count else 0)
      return "Erased as paper or print: {count.with_noun("contrast", "contrasts")}, "
        + "{place(erased.first, sampled.page)}\n"
    }
  }

  ""
}

pub fn on_refusal(refusal: LosesTooMuch) -> Text {
  (cause, remedy) = match (refusal.is_cleaned, refusal.is_lifted) {
    (_, false) => ("cleaning", "a smaller --grain or other colors")
    (false, true) => ("lifting dark grays", "a lower --darkest")
    (true, true) =>
      ("cleaning and lifting dark grays", "a lower --darkest, a smaller --grain or other colors")
  }

  "{cause} would lose {refusal.lost.with_noun("contrast", "contrasts")} where ordinary brightness "
    + "loses {refusal.allowed.with_commas()}, so try {remedy}"
}

pub fn on_toner(pages: [WrittenPage]) -> Text {
  var text = "Toner coverage on the copy:\n"
  for page in pages {
    text.add("{percent(page.coverage).pad_start(8)} ")
    text.add("(ordinary {percent(page.ordinary_coverage).pad_start(5)})  {shown(page.name)}\n")
  }

  used = toner.rated_pages(pages.sum(page => page.coverage))
  usual = toner.rated_pages(pages.sum(page => page.ordinary_coverage))
  text.add("One book takes about {used.to_fixed(1)} of a cartridge's rated pages ")
  text.add("(ordinary brightness: {usual.to_fixed(1)}).\n")
  text
}

pub fn on_merges(survey: Survey, chosen: Conversion, limit: Size) -> Text {
  lost = survey.trial.lost(chosen)
  if lost == 0 { return "No sampled colors merge.\n" }

  listed = survey.still_merged(chosen).commonest(limit)
  var text = "Colors that still merge:\n"
  for merge in listed { text.add(on_merge(merge, survey)) }

  unlisted = lost - listed.sum(merge => merge.count)
  if unlisted > 0 {
    text.add("  Raise --pairs to list the other {unlisted.with_noun("contrast", "contrasts")}.\n")
  }

  text
}

fn on_merge(merge: Merge, survey: Survey) -> Text {
  example = merge.example
  "  {example.first.hex()} and {example.second.hex()}: "
    + "{merge.count.with_noun("contrast", "contrasts")} on {merge.pages.size.with_noun("page", "pages")}, "
    + "{place(example, survey.pages[merge.example_page].page)}\n"
}

fn place(contrast: Contrast, page: Page) -> Text {
  "as at ({contrast.x}, {contrast.y}) in {shown(page.source.name)}"
}

fn share(in_256ths: Int) -> Text { percent(F64(in_256ths) / 256.0) }

fn percent(fraction: F64) -> Text { "{(100.0 * fraction).to_fixed(1)}%" }

fn shown(name: Str) -> Text { printf.replace_control_chars(name) }
