import ./choice { PageTrial }
import ./color { neutral }
import ./conversion { Copier, Weights }
import ./gray_page { GrayPageMaker }
import ./picture { Picture, Sheet }
import ./plain
import ./samples { leaf, mango, square }

const true_copies = Settings { copier: Copier { darkening: 0 } }

fn Standings.see(edit self, page: Picture, times: Int) {
  sampled = samples.contrasts(page)
  for _ in 0..times {
    @add_page(PageTrial(sampled, @advice().savings, @settings).known)
  }
}

// A draft of 12 bytes, by the conversion that's in the lead.
fn Standings.draft(edit self, position: Size) {
  guess = @leader else panic("there's no leader")
  var maker = GrayPageMaker(Sheet { width: 1, height: 1 }, :pgm, guess, @settings.copier)
  maker.add_row([1, 2, 3])
  @keep(position, maker.finish())
}

test "a leader is trusted once it has held for a few pages" {
  var standings = Standings(100, 15, true_copies, 1000)
  standings.see(square(mango, leaf), pages_to_hold)
  expect standings.advice().draft_with is none
  standings.see(square(mango, leaf), 1)
  guess = standings.advice().draft_with else panic("there's no guess")
  expect (Int(guess.gray(mango)) - guess.gray(leaf)).abs() >= 40
}

test "of the weightings that keep contrasts best, the nearest is guessed" {
  var standings = Standings(4, 15, true_copies, 1000)
  standings.see(square(mango, leaf), 1)
  expect standings.advice().draft_with?.weights == Weights { red: 32, green: 176, blue: 48 }
}

test "drafting stops when the room is used up" {
  var standings = Standings(4, 15, true_copies, 24)
  standings.see(square(mango, leaf), 1)
  standings.draft(1)
  expect standings.advice().draft_with is not none
  standings.draft(2)
  expect standings.advice().draft_with is none
  expect standings.take_drafts().map(draft => draft?.size()) == [none, 12, 12, none]
}

test "a draft is dropped once its conversion has been behind for long" {
  (pages_behind, is_kept) = each((5, true), (6, false))
  var standings = Standings(12, 15, true_copies, 12)
  standings.see(square(neutral(0), neutral(255)), 1)
  standings.draft(0)
  standings.see(square(mango, leaf), pages_behind)
  expect (standings.advice().draft_with is none) == is_kept
  expect (standings.take_drafts()[0] is not none) == is_kept
}

test "the guess follows a saving that has to be lowered" {
  var standings = Standings(4, 25, true_copies, 1000)
  standings.see(square(neutral(170), neutral(202)), 3)
  expect standings.advice().savings == [25, 20, 15]
  expect standings.advice().draft_with?.saving == 15
}

test "a lower saving isn't scored once the one that was asked for will do again" {
  var standings = Standings(4, 25, true_copies, 1000)
  standings.see(square(neutral(170), neutral(202)), 1)
  expect standings.advice().savings == [25, 20]
  standings.see(square(mango, leaf), 1)
  expect standings.advice().savings == [25]
}

test "a guess has the book's cleaning and lifting" {
  cleaning = plain.cleaning_for(neutral(230), neutral(40), 10)
  var standings = Standings(4, 15, Settings { ..true_copies, cleaning, darkest: 90 }, 1000)
  standings.see(square(mango, leaf), 1)
  expect standings.advice().draft_with?.cleaning == cleaning
  expect standings.advice().draft_with?.darkest == 90
}

test "nothing is guessed while no saving will do, and none is scored twice" {
  cleaning = plain.cleaning_for(neutral(230), neutral(0), 10)
  var standings = Standings(8, 10, Settings { ..true_copies, cleaning }, 1000)
  standings.see(square(neutral(215), neutral(255)), 6)
  expect standings.advice() == Advice { savings: [10, 5, 0], draft_with: none }
}
