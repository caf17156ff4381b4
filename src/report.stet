// The words that the command prints.
import printf
import ./book { WrittenPage }
import ./choice { Trial }
import ./conversion { Conversion, Strength, ordinary }
import ./toner

pub fn on_choice(trial: Trial, chosen: Conversion, wanted_saving: Strength) -> Text {
  weights = chosen.weights
  var text = "Gray is {share(weights.red)} red, {share(weights.green)} green and "
    + "{share(weights.blue)} blue, the best of {choice.weightings.size} weightings.\n"
  if chosen.saving < wanted_saving {
    text.add("The saving was lowered from {wanted_saving} to {chosen.saving} to keep contrasts.\n")
  }

  text.add("Contrasts lost: {trial.lost(chosen).with_commas()} ")
  text.add("of {trial.contrasts.size.with_commas()} sampled ")
  text.add("(ordinary brightness: {trial.lost(ordinary).with_commas()})\n")
  text
}

pub fn on_toner(pages: [WrittenPage]) -> Text {
  var text = "Toner coverage on the copy:\n"
  for page in pages {
    text.add("{percent(page.coverage).pad_start(8)} ")
    text.add("(ordinary {percent(page.ordinary_coverage).pad_start(5)})  {shown(page.name)}\n")
  }

  used = toner.rated_pages(pages.sum(page => page.coverage))
  usual = toner.rated_pages(pages.sum(page => page.ordinary_coverage))
  text.add("One book takes about {used.to_fixed(1)} of a cartridge's rated pages ")
  text.add("(ordinary brightness: {usual.to_fixed(1)}).\n")
  text
}

fn share(in_256ths: Int) -> Text { percent(F64(in_256ths) / 256.0) }

fn percent(fraction: F64) -> Text { "{(100.0 * fraction).to_fixed(1)}%" }

fn shown(name: Str) -> Text { printf.replace_control_chars(name) }
