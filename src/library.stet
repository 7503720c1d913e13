// All of the volumes, each of which is one DICT database.
import ./volume { Span, Strategy, Volume }

pub type Library { pub readonly volumes: List<Volume> = [] }

pub fn Library.new() -> Library { Library {} }

// Returns false, and adds nothing, if another volume has that name.
pub fn Library.add(edit self, take added: Volume) -> Bool {
  if @position_of(added.name) is not none { return false }
  @volumes.push(added)
  true
}

pub fn Library.position_of(self, name: Str) -> Int? {
  @volumes.find_where(each => each.name.equals_no_case_ascii(name))
}

// Which volumes a search covers. `first_with_a_match` stops at the first that has any match.
pub type Scope = all | first_with_a_match | only(volume: Int)

// Returns what a DICT database name stands for, or none if there's no such database.
pub fn Library.scope_of(self, name: Str) -> Scope? {
  match name {
    "*" => :all
    "!" => :first_with_a_match
    else => :only(try @position_of(name))
  }
}

// Returns a span for each volume, which is empty if the volume has no match or wasn't searched.
pub fn Library.search(self, scope: Scope, strategy: Strategy, query: Str) -> List<Span> {
  var spans = List<Span>(), has_match = false
  for position, each in @volumes {
    is_searched = match scope {
      :all => true
      :first_with_a_match => not has_match
      :only(chosen) => position == chosen
    }

    span = if is_searched { each.find(strategy, query) } else { Span {} }
    if span.size() > 0 { has_match = true }
    spans.push(span)
  }

  spans
}
