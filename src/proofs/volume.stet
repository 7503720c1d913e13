part of volume

// A volume's two orders have the same entries.
pub proof fn orders_agree(source: Volume) {
  spec file = source.in_file_order()
  claim is_outline(file) and file.size == source.entries.size
  claim every index, entry in file {
    entry == source.entries[source.positions[index]] and entry.index == index
  }

  claim every entry in source.entries { entry.index < file.size and file[entry.index] == entry }
}

pub proof fn fit_above_is_at_an_index(source: Volume, index: Int, strategy: Strategy, query: Str) {
  spec file = source.in_file_order()

  require 0 <= index < file.size

  claim every other in file[index].above { other < file.size }
  claim source.has_fit_above(file[index], strategy, query)
    == any other in file[index].above { file[other].fits(strategy, query) }
}

proof fn words_find_what_fits(source: Volume, position: Int, query: Query) {
  require 0 <= position < source.entries.size

  claim if query.strategy is :words {
    word_search.has_patterns(source.search_words[position], query.patterns)
      == source.entries[position].fits(:words, query.text)
  }

  if query.strategy is :words {
    word_search.patterns_find_what_fits(
      source.search_words[position],
      query.patterns,
      spaced_words(query.key),
    )
  }
}
