// What each search finds. names.tests has the spellings that make no difference to that.
import ./asking { found, reply_lines }
import ./library { Library }
import ./model
import ./volume_file

test "accents, punctuation and the gaps between words count" {
  expect found(["résumé", "resume"], :exact, "resume") == ["resume"]
  expect found(["C", "C++"], :exact, "c") == ["C"]
  expect found(["a part", "apart"], :exact, "apart") == ["apart"]
}

test "a prefix has to begin the heading, and a space at its end counts" {
  headings: List<Str> = ["Newton", "New York", "renew", "new", "née"]
  expect found(headings, :prefix, "NEW") == ["new", "New York", "Newton"]
  expect found(headings, :prefix, "new ") == ["New York"]
  expect found(headings, :prefix, "ne") == ["new", "New York", "Newton"]
  expect found(headings, :prefix, "york").is_empty()
  expect found(headings, :prefix, each("", " ")).size == 5
}

test "each word of a query has to begin some word, in any order" {
  headings: List<Str> = ["Watt, James", "watts", "kilowatt", "James I", "x-ray_tube (1896)"]
  expect found(headings, :words, "watt") == ["Watt, James", "watts"]
  expect found(headings, :words, each("james watt", "w,J", "wa watt wa j")) == ["Watt, James"]
  expect found(headings, :words, "18 tube-ray") == ["x-ray_tube (1896)"]
  expect found(headings, :words, each("att", "watt i", "xray", "96", "jameswatt")).is_empty()
}

test "a query with no word finds nothing, even a name with none" {
  expect found(["coal", "?!", "\u{301}"], :words, each("", " ", "?!", "\u{301}")).is_empty()
}

// Tries a query with each kind of search, in each database.
fn expect_model_answers(books: Library, volumes: [model.Index], query: [model.Letter]) {
  for database in model.Database.all {
    for kind in model.Kind.all {
      search = model.Search { kind, database, query: copy query }
      expect reply_lines(search.line(), books) == model.answer(volumes, search)
    }
  }
}

test "each search of some files gets the model's lines, in order" (
  work: model.Work,
  other: model.Phrase,
) {
  var books = Library(), queries: List<List<model.Letter>> = [[], other]
  for number in 0..work.volumes.size {
    expect books.add(volume_file.parse(work.file(number)))
    for filed in work.items(number).first_items(3) {
      queries.push_unique(filed.text)
      queries.push_unique(copy filed.text[..1])
      queries.push_unique(filed.full_name)
      queries.push_unique(filed.full_name + [model.Letter.colon])
    }
  }

  volumes = work.indexes()
  for query in queries { expect_model_answers(books, volumes, query) }
}

test "each search of long, blank and repeated headings gets the model's lines" (
  names: [List<List<model.PlainLetter>>; 3],
  query: List<model.PlainLetter>,
) {
  var books = Library()
  volumes = names.map(each => model.Index(each.map(name => model.heading(name))))
  for number, headings in names {
    entries = List.filled_by(headings.size, at => Entry(model.typed(headings[at]), at))
    expect books.add(Volume(model.name_of(number), "Part {number}", entries))
  }

  for size in 0..=min(query.size, 3) { expect_model_answers(books, volumes, query[..size]) }
}

// This reads the replies as a client would. A definition also shows all that's under its entry.
test "all that fits a search is shown just once by looking up what's listed" (
  work: model.Work,
  query: model.Phrase,
) {
  // Each entry gets a page of its own, by which it can be told in a definition.
  items = work.items(0)
  var file = "volume: v\ntitle: T\n", books = Library()
  for at, filed in items {
    file.add("{filed.level.name}: {model.typed(filed.text)}\npages: {at}\n")
  }

  expect books.add(volume_file.parse(file))
  kind: model.Kind = each(:exact, :prefix, :words)
  for size in 0..=query.size {
    search = model.Search { kind, database: :each, query: copy query[..size] }
    var shown = List<Int>()
    for listed in reply_lines(search.line(), books).filter(line => line.starts_with("v ")) {
      var is_wanted = false
      for line in reply_lines("DEFINE {listed}", books) {
        if line.starts_with("151 ") { is_wanted = line == `151 ` + listed[2..] + ` v "T"` }
        if is_wanted and line.trim().strip_prefix("Pages: ") is some(page) {
          shown.push(try page.to_int())
        }
      }
    }

    expect shown.sorted() == List
      .filled_by(items.size, at => at)
      .filter(at => search.finds(items[at]) or search.finds_above(items, at))
  }
}
