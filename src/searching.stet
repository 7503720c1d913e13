// Finds the entries of a volume that fit a query, and decides which of them MATCH lists.
part of volume

pub spec fn Volume.has_fit_above(self, entry: Entry, strategy: Strategy, query: Str) -> Bool {
  opaque

  any other in @entries { entry.is_under(other) and other.fits(strategy, query) }
}

fn Volume.fits_at(self, position: Size, query: Query) -> Bool {
  proved require position < @entries.size

  claim result == @entries[position].fits(query.strategy, query.text)

  proof words_find_what_fits(self, position, query)
  match query.strategy {
    :exact => @entries[position].key == query.key
    :prefix => @entries[position].key.starts_with(query.key)
    :words => word_search.has_patterns(@search_words[position], query.patterns)
  }
}

// Says that a span has every entry that fits, and is empty if there's none. For `words` it may have
// others between them.
pub spec fn Volume.is_span_of(self, span: Span, strategy: Strategy, query: Str) -> Bool {
  span.end <= @entries.size
    and (span.size() == 0 or @entries[span.start].fits(strategy, query))
    and every position, entry in @entries {
      if entry.fits(strategy, query) {
        span.has(position)
      } else {
        strategy is :words or not span.has(position)
      }
    }
}

pub fn Volume.find(self, query: Query) -> Span {
  claim @is_span_of(result, query.strategy, query.text)

  if query.strategy is :words {
    prove every at, each in @search_words {
      word_search.has_patterns(each, query.patterns) == @entries[at].fits(:words, query.text)
    } by {
      words_find_what_fits(self, at, query)
    }

    start = @search_words.find_where(each => word_search.has_patterns(each, query.patterns))
      else return Span {}
    last = @search_words.find_last_where(each => word_search.has_patterns(each, query.patterns))
      else panic("the first that fits is still there")
    return Span { start, end: last + 1 }
  }

  // The entries are in order of their keys, so those that fit are next to each other.
  start = @entries.partition_point(entry => entry.key < query.key)
  size = @entries[start..].partition_point(entry => {
    if query.strategy is :exact { entry.key == query.key } else { entry.key.starts_with(query.key) }
  })

  Span { start, end: start + size }
}

// Says whether MATCH lists an entry that's in the query's span. It doesn't if something that the
// entry is under fits too, since that definition shows it.
pub fn Volume.lists(self, position: Size, query: Query) -> Bool {
  proved require position < @entries.size

  claim result == @should_list(@entries[position], query)

  proof fit_above_is_at_an_index(self, @entries[position].index, query.strategy, query.text)

  (query.strategy is not :words or @fits_at(position, query))
    and not @entries[position].above.any(index => @fits_at(@positions[index], query))
}

pub spec fn Volume.should_list(self, entry: Entry, query: Query) -> Bool {
  opaque

  (query.strategy is not :words or entry.fits(query.strategy, query.text))
    and not @has_fit_above(entry, query.strategy, query.text)
}
