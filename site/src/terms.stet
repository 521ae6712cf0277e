// Which afternoons a report speaks of. Terms count from 0, as afternoons do.
import ./calendar { afternoons_per_term }
import ./diary { Entry }
import ./habits { count_right, forming, minutes_lost, reliance_on }
import ./lure { Lure }

pub data Played { number: Size, entry: Entry }

// A pick is saved as its race begins, so the afternoon that's `racing` is left out, or the report
// would give its result away. That needn't be the last one, since another tab may have played on.
pub fn played(entries: [Entry], racing: Size?) -> List<Played> {
  claim every one in result {
    one.number < entries.size and one.entry == entries[one.number] and racing != one.number
  }

  claim every number in 0..entries.size {
    racing == number or any one in result { one.number == number }
  }

  claim every at in 1..result.size { result[at - 1].number < result[at].number }

  List
    .filled_by(entries.size, number => Played { number, entry: entries[number] })
    .filter(one => racing != one.number)
}

pub fn entries_of(afternoons: [Played]) -> List<Entry> { afternoons.map(one => one.entry) }

pub data Term { index: Size, afternoons: List<Played> }

// Returns each term that has a pick, newest first.
pub fn terms_of(afternoons: [Played]) -> List<Term> {
  // A term has all of its own afternoons, in order, and no others.
  claim every term in result {
    not term.afternoons.is_empty()
      and term.afternoons == afternoons.filter(one => one.number / 8 == term.index)
  }

  claim every one in afternoons {
    any term in result { term.index == one.number / 8 }
  }

  claim every at in 1..result.size { result[at - 1].index > result[at].index }

  by_term(afternoons)
    .map((index, own) => Term { index, afternoons: own })
    .sorted_by(term => -term.index)
}

fn by_term(afternoons: [Played]) -> Map<Size, List<Played>> { afternoons.group_by(own_term) }

fn own_term(one: Played) -> Size { calendar.term_index(one.number) }

// Whatever is summed over the afternoons, the terms' sums add up to that of them all.
proof fn any_sum_adds_up(afternoons: [Played], figure: fn(Entry) -> Int) {
  claim terms_of(afternoons).sum(term => entries_of(term.afternoons).sum(figure))
    == entries_of(afternoons).sum(figure)

  sum_by_groups(afternoons, own_term, by_term(afternoons), one => figure(one.entry))
  spec groups = by_term(afternoons)
  spec unsorted = groups.map((index, own) => Term { index, afternoons: own })
  prove is_permutation(terms_of(afternoons), unsorted)
  prove every term in unsorted {
    entries_of(term.afternoons).sum(figure) == term.afternoons.sum(one => figure(one.entry))
  }

  prove unsorted.sum(term => entries_of(term.afternoons).sum(figure))
    == unsorted.sum(term => term.afternoons.sum(one => figure(one.entry)))
}

// So do their figures, for any figure to which each afternoon adds a share.
proof fn figure_adds_up(afternoons: [Played], figure: fn([Entry]) -> Int, share: fn(Entry) -> Int) {
  require every term in terms_of(afternoons) {
    figure(entries_of(term.afternoons)) == entries_of(term.afternoons).sum(share)
  }

  require figure(entries_of(afternoons)) == entries_of(afternoons).sum(share)
  claim terms_of(afternoons).sum(term => figure(entries_of(term.afternoons)))
    == figure(entries_of(afternoons))

  any_sum_adds_up(afternoons, share)
}

// Every figure of All afternoons is the sum of that figure over the terms.
pub proof fn the_terms_add_up(afternoons: [Played], lure: Lure) {
  // This only supposes that each figure can be worked out, without overflowing.
  require terms_of(afternoons) returns _ and minutes_lost(entries_of(afternoons)) returns _
  require reliance_on(lure, entries_of(afternoons)) returns _
  require every term in terms_of(afternoons) {
    minutes_lost(entries_of(term.afternoons)) returns _
      and reliance_on(lure, entries_of(term.afternoons)) returns _
  }

  spec terms = terms_of(afternoons)
  spec all = entries_of(afternoons)
  claim terms.sum(term => entries_of(term.afternoons).size) == all.size
  claim terms.sum(term => count_right(entries_of(term.afternoons))) == count_right(all)
  claim terms.sum(term => minutes_lost(entries_of(term.afternoons))) == minutes_lost(all)
  claim terms.sum(term => reliance_on(lure, entries_of(term.afternoons)).followed)
    == reliance_on(lure, all).followed
  claim terms.sum(term => reliance_on(lure, entries_of(term.afternoons)).won)
    == reliance_on(lure, all).won
  claim terms.sum(term => reliance_on(lure, entries_of(term.afternoons)).minutes_lost)
    == reliance_on(lure, all).minutes_lost

  figure_adds_up(afternoons, entries => entries.size, _ => 1)
  figure_adds_up(
    afternoons,
    entries => count_right(entries),
    entry => if entry.is_right() { 1 } else { 0 },
  )
  figure_adds_up(afternoons, entries => minutes_lost(entries), entry => entry.minutes_lost())
  figure_adds_up(
    afternoons,
    entries => reliance_on(lure, entries).followed,
    entry => if entry.followed == lure { 1 } else { 0 },
  )
  figure_adds_up(
    afternoons,
    entries => reliance_on(lure, entries).won,
    entry => if entry.winner == lure { 1 } else { 0 },
  )
  figure_adds_up(
    afternoons,
    entries => reliance_on(lure, entries).minutes_lost,
    entry => if entry.followed == lure { entry.minutes_lost() } else { 0 },
  )
}

pub type Scope = term(index: Size) | all_afternoons

pub fn Scope.label(self) -> Text {
  match self {
    :term(index) => "Term {index + 1}"
    :all_afternoons => "All afternoons"
  }
}

pub fn Scope.select(self, afternoons: [Played]) -> List<Played> {
  claim match self {
    :term(index) => result == afternoons.filter(one => one.number / 8 == index)
    :all_afternoons => result == afternoons
  }

  match self {
    :term(index) => afternoons.filter(one => own_term(one) == index)
    :all_afternoons => afternoons.list()
  }
}

// A report's warning never mixes terms, even for All afternoons, or counts the race that's running.
pub proof fn a_warning_keeps_to_its_term(entries: [Entry], racing: Size?, scope: Scope) {
  spec shown = scope.select(played(entries, racing))
  claim if forming(entries_of(shown)) returns warned and not warned.is_empty() {
    every one in shown {
      racing != one.number and one.number / 8 == shown[0].number / 8
    }
  }

  // At most one afternoon is left out, so fewer than eight are all in the first term.
  prove played(entries, racing).size >= entries.size - 1
}

// The report opens on the latest finished term, or else on the first. `terms` has the newest first.
pub fn opening_scope(terms: [Term]) -> Scope {
  :term(terms.first_where(term => term.afternoons.size == afternoons_per_term)?.index else 0)
}

pub proof fn the_latest_finished_term_opens(afternoons: [Played]) {
  spec terms = terms_of(afternoons)
  spec finished = terms.filter(term => term.afternoons.size == 8)
  claim if finished.is_empty() { opening_scope(terms) == :term(0) }
  claim if not finished.is_empty() {
    any term in finished {
      opening_scope(terms) == :term(term.index)
        and every other in finished { other.index <= term.index }
    }
  }
}
