// Reads a command line (RFC 2229 section 3).
import ./words

pub type Command =
  | define(database: Text, word: Text)
  | match_word(database: Text, strategy: Text, word: Text)
  | show_databases
  | show_strategies
  | show_info(database: Text)
  | show_server
  | client
  | status
  | help
  | quit

pub type CommandError = unknown_command | bad_parameters | not_implemented

type Verb =
  | define
  | match
  | show
  | client
  | status
  | help
  | quit
  | auth
  | saslauth
  | saslresp
  | option

// The first word is judged by itself, so an unknown command is reported as that, whatever follows.
pub fn parse(line: [u8]) -> Command fails CommandError {
  start = line.skip(0, words.blanks)
  end = start + (line[start..].find_in(words.blanks) else line.size - start)
  verb = parse_verb(line[start..end]) else fail CommandError.unknown_command
  if verb is :auth | :saslauth | :saslresp | :option { fail CommandError.not_implemented }
  with_parameters(verb, line[end..]) else fail CommandError.bad_parameters
}

fn parse_verb(word: [u8]) -> Verb? { Verb.from_name((try word.utf8()).lower_ascii()) }

fn with_parameters(verb: Verb, rest: [u8]) -> Command? {
  parameters = try words.split(rest)
  match (verb, parameters[..]) {
    (:define, [database, word]) => :define(database, word)
    (:match, [database, strategy, word]) => :match_word(database, strategy, word)
    (:show, [topic, ..]) => parse_show(topic.lower_ascii(), parameters[1..])
    (:client, [_, ..]) => :client
    (:status, []) => :status
    (:help, []) => :help
    (:quit, []) => :quit
    else => none
  }
}

fn parse_show(topic: Str, parameters: [Text]) -> Command? {
  match (topic, parameters) {
    ("db" | "databases", []) => :show_databases
    ("strat" | "strategies", []) => :show_strategies
    ("info", [database]) => :show_info(database)
    ("server", []) => :show_server
    else => none
  }
}
