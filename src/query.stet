// The strategies, and what a client is searching for.
import ./names
import ./word_search

pub table Strategy | description: Str {
  exact            | "Match whole headings"
  prefix           | "Match the beginnings of headings"
  words            | "Match the beginnings of words, in any order"
}

// A query is folded just once, for all the entries.
pub type Query {
  pub readonly strategy: Strategy,
  pub readonly text: Text,
  pub readonly key: Text,
  pub readonly patterns: List<Text>,
}
  claim @key == if @strategy is :prefix { names.prefix_key(@text) } else { names.key_of(@text) }
  claim if @strategy is :words {
    word_search.are_patterns_of(@patterns, names.spaced_words(@key))
  }

pub fn Query.new(strategy: Strategy, text: Str) -> Query {
  claim result.strategy == strategy and result.text == text

  key = if strategy is :prefix { names.prefix_key(text) } else { names.key_of(text) }
  patterns: List<Text> = if strategy is :words {
    word_search.patterns_of(names.spaced_words(key))
  } else {
    []
  }

  Query { strategy, text, key, patterns }
}
