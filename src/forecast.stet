// Guesses which conversion will be chosen, from the pages that have been read so far, and keeps
// the pages that were drafted with such guesses.
//
// Reading a page takes most of the time, and a page that's drafted with the right guess as it's
// sampled needn't be read again. A guess changes no answer: a wrong draft is just thrown away.
import ./choice { Scores }
import ./conversion { Conversion, Strength }
import ./gray_page { GrayPage }
import ./settings { Settings }

// A wrong draft wastes about a third of what a right one saves, so a leader is trusted once it has
// held for a few pages, or a fair part of the book is in.
const pages_to_hold = 3
const fair_part = 4

// The drafts of one conversion, by their pages' positions. It last led after `last_led` pages.
data Pile { drafts: List<(Size, GrayPage)> = [], last_led: Size }

// `totals` has one entry for each saving that has come into question, from the highest. `room` is
// how many more bytes of drafts may be kept.
pub type Standings {
  book_size: Size,
  settings: Settings,
  room: Int,
  totals: List<Scores>,
  pages_seen: Size = 0,
  leader: Conversion? = none,
  held_for: Size = 0,
  piles: Map<Conversion, Pile> = Map(),
}

pub fn Standings.new(
  book_size: Size,
  saving: Strength,
  settings: Settings,
  room: Int,
) -> Standings {
  Standings { book_size, settings, room, totals: [Scores.blank(saving)] }
}

// What to do with the next page: which savings to score it at, and what to draft it with.
pub data Advice { savings: List<Strength>, draft_with: Conversion? }

pub fn Standings.advice(self) -> Advice {
  is_trusted = @held_for >= pages_to_hold or fair_part * @pages_seen >= @book_size
  lowest_needed = @leader?.saving else 0
  Advice {
    savings: @totals.map(total => total.saving).filter(saving => saving >= lowest_needed),
    draft_with: if is_trusted and @room > 0 { @leader } else { none },
  }
}

// `scores` are a page's, at the savings that were advised for it.
pub fn Standings.add_page(edit self, scores: [Scores]) {
  for i, page_scores in scores { @totals[i].add(page_scores) }
  @pages_seen += 1

  var leader: Conversion? = none
  if @totals.first_where(total => total.will_do()) is some(total) {
    leader = choice.nearest(total.leaders(@settings))[0]
  } else {
    lowest = @totals[@totals.size - 1].saving
    if lowest > 0 { @totals.push(Scores.blank(choice.next_saving(lowest))) }
  }

  @held_for = if leader == @leader { @held_for + 1 } else { 0 }
  @leader = leader
  @drop_hopeless_drafts()
}

// A conversion seldom comes back if it has been behind for more pages than are left to read. The
// last few pages are too few to make use of the room.
fn Standings.drop_hopeless_drafts(edit self) {
  pages_left = @book_size - @pages_seen
  if pages_left <= pages_to_hold { return }

  for conversion, edit pile in @piles {
    if conversion == @leader { pile.last_led = @pages_seen }
    if @pages_seen - pile.last_led > pages_left {
      @room += pile.drafts.sum(((_, draft)) => draft.size())
      pile.drafts.clear()
    }
  }
}

pub fn Standings.keep(edit self, position: Size, take draft: GrayPage) {
  @room -= draft.size()
  edit pile = @piles.get_or_insert(draft.conversion, Pile { last_led: @pages_seen })
  pile.drafts.push((position, draft))
}

// Has a place for each of the book's pages.
pub fn Standings.take_drafts(edit self) -> List<GrayPage?> {
  var all: List<GrayPage?> = List.filled(@book_size, none)
  for _, edit pile in @piles {
    for (position, draft) in take pile.drafts.take() { all[position] = draft }
  }

  all
}
