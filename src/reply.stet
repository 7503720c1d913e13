// Decides what the server answers to each line.
import ./command { Command }
import ./library { Library }
import ./query { Query, Strategy }
import ./span { Span }

// The replies that are a single line. The codes are from RFC 2229.
pub table Status   | code: Int | message: Str {
  running          | 210       | "running"
  closing          | 221       | "closing connection"
  ok               | 250       | "ok"
  unavailable      | 420       | "server temporarily unavailable"
  shutting_down    | 421       | "server shutting down at operator request"
  unknown_command  | 500       | "syntax error, command not recognized"
  line_too_long    | 500       | "syntax error, line too long"
  bad_parameters   | 501       | "syntax error, illegal parameters"
  not_implemented  | 502       | "command not implemented"
  unknown_database | 550       | "invalid database, use SHOW DB for a list"
  unknown_strategy | 551       | "invalid strategy, use SHOW STRAT for a list"
  no_match         | 552       | "no match"
  no_databases     | 554       | "no databases present"
}

// `answers_line` gives the codes for the lines that are read, and this is for the rest.
claim Status.line_too_long.code == 500

pub fn Status.line(self) -> Text { "{@code} {@message}" }

// A search's reply has a span for each of the library's volumes. A match also has its query, which
// picks the entries to list as they're written, since a stalled client would hold a list of them.
pub type Reply =
  | status(Status)
  | definitions(List<Span>)
  | matches(List<Span>, Query)
  | databases
  | strategies
  | info(volume: Int)
  | server
  | help

spec fn Reply.has_code(self, code: Int) -> Bool { self is :status(status) and status.code == code }

// Says that a reply names no volume or entry that the library lacks.
pub spec fn Reply.is_within(self, books: Library) -> Bool {
  match self {
    :definitions(spans) | :matches(spans, _) => books.has_spans(spans)
    :info(position) => 0 <= position < books.volumes.size
    :status(_) | :databases | :strategies | :server | :help => true
  }
}

// Says that this is the right reply to a command line.
pub spec fn Reply.answers_line(self, line: [u8], books: Library) -> Bool {
  (if command.parse(line) returns request { @answers(request, books) })
    and (if command.parse(line) fails :unknown_command { @has_code(500) })
    and (if command.parse(line) fails :bad_parameters { @has_code(501) })
    and (if command.parse(line) fails :not_implemented { @has_code(502) })
}

spec fn Reply.answers(self, request: Command, books: Library) -> Bool {
  match request {
    :define(database, word) => match books.scope_of(database) {
      none => @has_code(550)
      some(scope) if not books.has_match(scope, :exact, word) => @has_code(552)
      some(scope) =>
        self is :definitions(spans) and books.are_spans_right(spans, scope, :exact, word)
    }
    :match_word(database, strategy_name, word) => match (
      books.scope_of(database),
      strategy_of(strategy_name),
    ) {
      (none, _) => @has_code(550)
      (some(_), none) => @has_code(551)
      (some(scope), some(strategy)) => if books.has_match(scope, strategy, word) {
        self is :matches(spans, query)
          and query.strategy == strategy
          and query.text == word
          and books.are_spans_right(spans, scope, strategy, word)
      } else {
        @has_code(552)
      }
    }
    :show_databases => if books.volumes.size == 0 { @has_code(554) } else { self is :databases }
    :show_strategies => self is :strategies
    :show_info(name) => if any each in books.volumes { each.name.equals_no_case_ascii(name) } {
      self is :info(position)
        and 0 <= position < books.volumes.size
        and books.volumes[position].name.equals_no_case_ascii(name)
    } else {
      @has_code(550)
    }
    :show_server => self is :server
    :client => @has_code(250)
    :status => @has_code(210)
    :help => self is :help
    :quit => @has_code(221)
  }
}

pub fn to_line(line: [u8], books: Library) -> Reply {
  claim result.answers_line(line, books) and result.is_within(books)

  // Nothing but QUIT makes the server hang up, so no other command costs a batch its answers.
  claim (result is :status(:closing)) == (command.parse(line) returns :quit)

  request = command.parse(line) catch e {
    return match e {
      :unknown_command => :status(:unknown_command)
      :bad_parameters => :status(:bad_parameters)
      :not_implemented => :status(:not_implemented)
    }
  }

  to_command(request, books)
}

fn to_command(request: Command, books: Library) -> Reply {
  claim result.answers(request, books)

  match request {
    :define(database, word) => {
      scope = books.scope_of(database) else return :status(:unknown_database)
      :definitions(books.search(scope, Query(:exact, word)) else return :status(:no_match))
    }
    :match_word(database, strategy_name, word) => {
      scope = books.scope_of(database) else return :status(:unknown_database)
      strategy = strategy_of(strategy_name) else return :status(:unknown_strategy)
      query = Query(strategy, word)
      spans = books.search(scope, query) else return :status(:no_match)
      :matches(spans, query)
    }
    :show_databases => if books.volumes.is_empty() { :status(:no_databases) } else { :databases }
    :show_strategies => :strategies
    :show_info(name) => :info(books.position_of(name) else return :status(:unknown_database))
    :show_server => :server
    :client => :status(:ok)
    :status => :status(:running)
    :help => :help
    :quit => :status(:closing)
  }
}

// A period asks for the server's default strategy.
fn strategy_of(name: Str) -> Strategy? {
  claim (result == some(:exact)) == (name.lower_ascii() == "exact")
  claim (result == some(:prefix)) == (name.lower_ascii() == "prefix" or name == ".")
  claim (result == some(:words)) == (name.lower_ascii() == "words")

  if name == "." { :prefix } else { Strategy.from_name(name.lower_ascii()) }
}
