import ./at_risk
import ./choice { PageTrial }
import ./color { neutral }
import ./conversion { Copier }
import ./picture { Picture }
import ./samples { leaf, mango, square }

fn Standings.see(edit self, page: Picture, times: Int, draft_size: Size = 0) {
  copier = Copier { darkening: 0 }
  picked = at_risk.pick(samples.contrasts(page), copier)
  for _ in 0..times {
    @add_page(PageTrial(picked, @advice().savings, copier).known, draft_size)
  }
}

test "a leader is trusted once it has held for a few pages" {
  var standings = Standings(100, 15, 1000)
  standings.see(square(mango, leaf), pages_to_hold)
  expect standings.advice().draft_with is none
  standings.see(square(mango, leaf), 1)
  guess = standings.advice().draft_with else panic("there's no guess")
  expect (Int(guess.gray(mango)) - guess.gray(leaf)).abs() >= 40
}

test "drafting stops when the room is used up" {
  var standings = Standings(2, 15, 1000)
  standings.see(square(mango, leaf), 1, draft_size: 999)
  expect standings.advice().draft_with is not none
  standings.see(square(mango, leaf), 1, draft_size: 1)
  expect standings.advice().draft_with is none
}

test "the guess follows a saving that has to be lowered" {
  var standings = Standings(4, 25, 1000)
  standings.see(square(neutral(170), neutral(202)), 3)
  expect standings.advice().savings == [25, 20, 15]
  expect standings.advice().draft_with?.saving == 15
}
