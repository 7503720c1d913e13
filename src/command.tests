test "a command's name may be in any case, with blanks around it" {
  expect parse(each("QUIT", "quit", " \tQuit ")) == :quit
  expect parse("CLIENT libcurl 7.88.1") == :client
}

test "an unknown command is reported as that, whatever follows it" {
  expect parse(each("", " ", "FETCH", "QUITS", `"QUIT"`, `FETCH "steam`)) fails :unknown_command
  expect parse([0xff, 0xfe]) fails :unknown_command
}

test "a known command has to have the right parameters" {
  expect parse(
    each("QUIT now", "HELP me", "STATUS 1", `QUIT ""`, "CLIENT", `CLIENT "open`)
  ) fails :bad_parameters
  expect parse(concat(["CLIENT ", [0xff]])) fails :bad_parameters
}

test "authentication and options are left out" {
  expect parse(
    each("AUTH ann 1f", "SASLAUTH x", "SASLRESP x", "OPTION MIME")
  ) fails :not_implemented
}

test "SHOW needs a topic that it knows" {
  expect parse(each("SHOW DB", "show Databases")) == :show_databases
  expect parse(each("SHOW STRAT", "show Strategies")) == :show_strategies
  expect parse("SHOW INFO Vol1") == :show_info("Vol1")
  expect parse(
    each("SHOW", "SHOW PAGES", "SHOW DB vol1", "SHOW INFO", "SHOW INFO a b")
  ) fails :bad_parameters
}

test "DEFINE takes a database and one word" {
  expect parse(`define * "steam engine"`) == :define("*", "steam engine")
  expect parse(each("DEFINE", "DEFINE vol1", "DEFINE vol1 steam engine")) fails :bad_parameters
}

test "MATCH takes a database, a strategy and one word" {
  expect parse("match ! prefix 'steam e'") == :match_word("!", "prefix", "steam e")
  expect parse(each("MATCH", "MATCH * steam", "MATCH * prefix steam e")) fails :bad_parameters
}
