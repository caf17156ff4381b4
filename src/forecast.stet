// Guesses which conversion will be chosen, from the pages that have been read so far.
//
// Reading a page takes most of the time, and a page that's drafted with the right guess as it's
// sampled needn't be read again. A guess changes no answer: a wrong draft is just thrown away.
import ./choice { Scores }
import ./conversion { Conversion, Strength }

// A wrong draft wastes about a third of what a right one saves, so a leader is trusted once it has
// held for a few pages, or a fair part of the book is in.
const pages_to_hold = 3
const fair_part = 4

// `totals` has one entry for each saving that has come into question, from the highest. `room` is
// how many more bytes of drafts may be kept.
pub type Standings {
  book_size: Size,
  room: Int,
  totals: List<Scores>,
  pages_seen: Size = 0,
  leader: Conversion? = none,
  held_for: Size = 0,
}

pub fn Standings.new(book_size: Size, saving: Strength, room: Int) -> Standings {
  Standings { book_size, room, totals: [Scores.blank(saving)] }
}

// What to do with the next page: which savings to score it at, and what to draft it with.
pub data Advice { savings: List<Strength>, draft_with: Conversion? }

pub fn Standings.advice(self) -> Advice {
  is_trusted = @held_for >= pages_to_hold or fair_part * @pages_seen >= @book_size
  Advice {
    savings: @totals.map(total => total.saving),
    draft_with: if is_trusted and @room > 0 { @leader } else { none },
  }
}

// `scores` are a page's, at the savings that were advised for it.
pub fn Standings.add_page(edit self, scores: [Scores], draft_size: Size) {
  for i, page_scores in scores { @totals[i].add(page_scores) }
  @room -= draft_size
  @pages_seen += 1

  var leader: Conversion? = none
  if @totals.first_where(total => total.will_do()) is some(total) {
    leader = total.leaders()[0]
  } else {
    lowest = @totals[@totals.size - 1].saving
    @totals.push(Scores.blank(choice.next_saving(lowest)))
  }

  @held_for = if leader == @leader { @held_for + 1 } else { 0 }
  @leader = leader
}
