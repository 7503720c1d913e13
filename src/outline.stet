// What subheadings have to mean to a reader, however the server keeps track of them.
import ./entry { Entry, above_is_a_chain, is_outline }
import ./query { Strategy }
import ./volume { Volume }

// A subheading is under just what it was written under: each earlier entry that's followed only by
// deeper ones, as far as that subheading.
pub proof fn is_under_as_written(file: [Entry], index: Size, other: Size) {
  require is_outline(file), index < file.size, other < file.size
  decreases index

  claim file[index].is_under(file[other])
    == (other < index
      and every at in other + 1..index + 1 { file[at].depth() > file[other].depth() })

  above_is_a_chain(file, index)
  if other < index { is_under_as_written(file, index - 1, other) }
}

// Says that MATCH lists `top`, and that `entry` is either that or under it. lookup.stet proves that
// these are the entries that it lists.
spec fn is_listed_for(
  source: Volume,
  top: Entry,
  entry: Entry,
  strategy: Strategy,
  query: Str,
) -> Bool {
  top.fits(strategy, query)
    and not source.has_fit_above(top, strategy, query)
    and (entry.index == top.index or entry.is_under(top))
}

// Whatever fits a search is either listed, or is under exactly one thing that's listed.
pub proof fn fit_is_shown_once(source: Volume, entry: Entry, strategy: Strategy, query: Str) {
  require source.entries.has(entry), entry.fits(strategy, query)

  spec file = source.in_file_order()
  claim any top in 0..file.size {
    every at, each in file {
      is_listed_for(source, each, entry, strategy, query) == (at == top)
    }
  }

  above_is_a_chain(file, entry.index)
  chain = entry.above + [entry.index]
  if chain.find_where(at => file[at].fits(strategy, query)) is some(first) {
    prove every level, at in chain {
      source.has_fit_above(file[at], strategy, query) == (level > first)
    } by {
      volume.fit_above_is_at_an_index(source, at, strategy, query)
    }

    prove every at, each in file {
      is_listed_for(source, each, entry, strategy, query) == (at == chain[first])
    }
  }
}
