// Reads a command line (RFC 2229 section 3).
import ./syntax

pub type Command =
  | define(database: Text, word: Text)
  | match_word(database: Text, strategy: Text, word: Text)
  | show_databases
  | show_strategies
  | show_info(database: Text)
  | show_server
  | client
  | status
  | help
  | quit

pub type CommandError = unknown_command | bad_parameters | not_implemented

type Verb =
  | define
  | match
  | show
  | client
  | status
  | help
  | quit
  | auth
  | saslauth
  | saslresp
  | option

// A line from its first word on.
spec fn unindented(line: [u8]) -> [u8] {
  line[line.find_where(byte => not syntax.is_blank(byte)) else line.size..]
}

spec fn name_size(line: [u8]) -> Int {
  unindented(line).find_where(byte => syntax.is_blank(byte)) else unindented(line).size
}

// The name of a line's command, in lower case.
pub spec fn name_in(line: [u8]) -> [u8] { unindented(line)[..name_size(line)].lower_ascii() }

pub spec fn parameters_in(line: [u8]) -> [[u8]]? {
  syntax.parameters_of(unindented(line)[name_size(line)..])
}

spec fn is_served(name: [u8]) -> Bool {
  name is "define" | "match" | "show" | "client" | "status" | "help" | "quit"
}

spec fn is_left_out(name: [u8]) -> Bool { name is "auth" | "saslauth" | "saslresp" | "option" }

spec fn is_well_formed(name: [u8], parameters: [[u8]]) -> Bool {
  match name {
    "define" => parameters.size == 2
    "match" => parameters.size == 3
    "show" => parameters.size > 0 and match parameters[0].lower_ascii() {
      "db" | "databases" | "strat" | "strategies" | "server" => parameters.size == 1
      "info" => parameters.size == 2
      else => false
    }
    "client" => parameters.size > 0
    "status" | "help" | "quit" => parameters.size == 0
    else => false
  }
}

// Says that a well-formed line stands for this command.
spec fn Command.is_written_as(self, name: [u8], parameters: [[u8]]) -> Bool {
  topic = if name == "show" and parameters.size > 0 { parameters[0].lower_ascii() } else { [] }
  match self {
    :define(database, word) => name == "define" and parameters == [database.bytes, word.bytes]
    :match_word(database, strategy, word) =>
      name == "match" and parameters == [database.bytes, strategy.bytes, word.bytes]
    :show_databases => topic is "db" | "databases"
    :show_strategies => topic is "strat" | "strategies"
    :show_info(database) => topic == "info" and parameters[1..] == [database.bytes]
    :show_server => topic == "server"
    :client => name == "client"
    :status => name == "status"
    :help => name == "help"
    :quit => name == "quit"
  }
}

// The first word is judged by itself, so an unknown command is reported as that, whatever follows.
pub fn parse(line: [u8]) -> Command fails CommandError {
  spec name = name_in(line)
  claim succeeds == (parameters_in(line) is some(parameters) and is_well_formed(name, parameters))
  claim if succeeds {
    parameters_in(line) is some(parameters) and result.is_written_as(name, parameters)
  }

  claim (fails :unknown_command) == not (is_served(name) or is_left_out(name))
  claim (fails :not_implemented) == is_left_out(name)

  start = line.skip(0, syntax.blanks)
  end = start + (line[start..].find_in(syntax.blanks) else line.size - start)
  prove line[start..] == unindented(line)
  prove end == start + name_size(line)
  verb = parse_verb(line[start..end]) else fail CommandError.unknown_command
  if verb is :auth | :saslauth | :saslresp | :option { fail CommandError.not_implemented }
  with_parameters(verb, line[end..]) else fail CommandError.bad_parameters
}

fn parse_verb(word: [u8]) -> Verb? {
  claim match result {
    some(verb) => word.lower_ascii() == verb.name
    none => not (is_served(word.lower_ascii()) or is_left_out(word.lower_ascii()))
  }

  Verb.from_name((try word.utf8()).lower_ascii())
}

fn with_parameters(verb: Verb, rest: [u8]) -> Command? {
  claim (result is not none)
    == (syntax.parameters_of(rest) is some(found) and is_well_formed(verb.name, found))
  claim if result is some(request) {
    syntax.parameters_of(rest) is some(found) and request.is_written_as(verb.name, found)
  }

  parameters = try syntax.split(rest)
  match (verb, parameters[..]) {
    (:define, [database, word]) => :define(database, word)
    (:match, [database, strategy, word]) => :match_word(database, strategy, word)
    (:show, [topic, ..]) => parse_show(topic.lower_ascii(), parameters[1..])
    (:client, [_, ..]) => :client
    (:status, []) => :status
    (:help, []) => :help
    (:quit, []) => :quit
    else => none
  }
}

fn parse_show(topic: Str, parameters: [Text]) -> Command? {
  match (topic, parameters) {
    ("db" | "databases", []) => :show_databases
    ("strat" | "strategies", []) => :show_strategies
    ("info", [database]) => :show_info(database)
    ("server", []) => :show_server
    else => none
  }
}

// Whatever follows "DEFINE " is read as that command's parameters.
pub proof fn define_is_read(line: [u8], rest: [u8]) {
  require line == "DEFINE" + rest, rest.starts_with(" ")

  claim name_in(line) == "define" and parameters_in(line) == syntax.parameters_of(rest)
}
