// All of the volumes, each of which is one DICT database.
import ./query { Query, Strategy }
import ./span { Span }
import ./volume { Volume }

pub type Library { pub readonly volumes: List<Volume> = [] }
  // No name stands for two volumes.
  claim every j in 0..@volumes.size {
    every i in 0..j { not @volumes[i].name.equals_no_case_ascii(@volumes[j].name) }
  }

pub fn Library.new() -> Library { Library {} }

// Returns false, and adds nothing, if another volume has that name.
pub fn Library.add(edit self, take added: Volume) -> Bool {
  claim result == every each in old @volumes { not each.name.equals_no_case_ascii(old added.name) }
  claim @volumes == if result { old @volumes + [old added] } else { old @volumes }

  if @position_of(added.name) is not none { return false }
  @volumes.push(added)
  true
}

pub fn Library.position_of(self, name: Str) -> Int? {
  @volumes.find_where(each => each.name.equals_no_case_ascii(name))
}

// Which volumes a search covers. `first_with_a_match` stops at the first that has any match.
pub type Scope = all | first_with_a_match | only(volume: Int)

spec fn Library.has_database(self, name: Str) -> Bool {
  name == "*" or name == "!" or any each in @volumes { each.name.equals_no_case_ascii(name) }
}

// Returns what a DICT database name stands for, or none if there's no such database.
pub fn Library.scope_of(self, name: Str) -> Scope? {
  claim match result {
    some(:all) => name == "*"
    some(:first_with_a_match) => name == "!"
    some(:only(position)) =>
      0 <= position < @volumes.size and @volumes[position].name.equals_no_case_ascii(name)
    none => not @has_database(name)
  }

  match name {
    "*" => :all
    "!" => :first_with_a_match
    else => :only(try @position_of(name))
  }
}

spec fn has_fit(searched: Volume, strategy: Strategy, query: Str) -> Bool {
  any entry in searched.entries { entry.fits(strategy, query) }
}

pub spec fn Library.covers(
  self,
  position: Int,
  scope: Scope,
  strategy: Strategy,
  query: Str,
) -> Bool {
  match scope {
    :all => true
    :first_with_a_match => every earlier, each in @volumes {
      if earlier < position { not has_fit(each, strategy, query) }
    }
    :only(chosen) => position == chosen
  }
}

// Says that `span` has the entries of one volume that the search should find.
spec fn Library.is_span_right(
  self,
  position: Int,
  span: Span,
  scope: Scope,
  strategy: Strategy,
  query: Str,
) -> Bool {
  0 <= position < @volumes.size
    and span.end <= @volumes[position].entries.size
    and if @covers(position, scope, strategy, query) {
      @volumes[position].is_span_of(span, strategy, query)
    } else {
      span.size() == 0
    }
}

// Says that each span is inside its volume.
pub spec fn Library.has_spans(self, spans: [Span]) -> Bool {
  spans.size <= @volumes.size
    and every position, span in spans { span.end <= @volumes[position].entries.size }
}

pub spec fn Library.are_spans_right(
  self,
  spans: [Span],
  scope: Scope,
  strategy: Strategy,
  query: Str,
) -> Bool {
  opaque  // Most proofs only pass this on, and are slow if they look inside.

  spans.size == @volumes.size
    and every position, span in spans { @is_span_right(position, span, scope, strategy, query) }
}

// Says that an entry fits in some volume that the client asked about.
pub spec fn Library.has_match(self, scope: Scope, strategy: Strategy, query: Str) -> Bool {
  any position, each in @volumes {
    (scope is not :only(_) or scope == :only(position)) and has_fit(each, strategy, query)
  }
}

// Returns a span for each volume, which is empty if the volume has no match or wasn't searched.
// Returns none if they would all be empty.
pub fn Library.search(self, scope: Scope, query: Query) -> List<Span>? {
  claim if result is some(found) { @are_spans_right(found, scope, query.strategy, query.text) }

  // Nobody is told that there's no match when there is one, or the reverse.
  claim (result is not none) == @has_match(scope, query.strategy, query.text)

  var spans = List<Span>(), is_found = false
  for position, each in @volumes {
    invariant every done, span in spans {
      @is_span_right(done, span, scope, query.strategy, query.text)
    }

    invariant is_found == any done in 0..position {
      (scope is not :only(_) or scope == :only(done))
        and has_fit(@volumes[done], query.strategy, query.text)
    }

    is_searched = match scope {
      :all => true
      :first_with_a_match => not is_found
      :only(chosen) => position == chosen
    }

    span = if is_searched { each.find(query) } else { Span {} }
    if span.size() > 0 { is_found = true }
    spans.push(span)
  }

  if is_found { spans } else { none }
}
