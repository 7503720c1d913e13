// Commands that are sent together, in pieces, or by several clients at once.
import tasks
import server/scenarios { close, write_bytes }
import ../model
import ./helpers {
  ask, crlf, goodbye, line_too_long, list_all, long_names, ok, running, send, with_files, with_list,
  with_server,
}

const batch: List<Text> = [
  "CLIENT a test",
  `DEFINE * "Séguin, Marc"`,
  `DEFINE * "steam`,
  "MATCH * prefix s",
  "",
  "MATCH vol1 soundex coal",
  "SHOW DB",
]

fn one_at_a_time() -> Text { batch.map(command => ask(command)).join("") }

test "a batch gets the same answers wherever its bytes are cut" with scenarios {
  with_server(() => {
    expected = one_at_a_time()
    bytes = crlf(batch.join("\n")).into_bytes()
    for cut in 0..bytes.size {
      expect write_bytes("a", bytes[..cut], 1s).bytes() + write_bytes("a", bytes[cut..], 1s).bytes()
        == expected.bytes
    }

    expect bytes.flat_map(byte => write_bytes("a", [byte], 1s).bytes()) == expected.bytes
    expect send("a", "{batch.join("\n")}\n") == expected
  })
}

data Request { kind: model.Kind, database: model.Database, query: model.Phrase, ends_in_crlf: Bool }
type Requests = List<Request> where it.size <= 12
type PieceSizes = List<u8> where it.size <= 12

test "any batch, in any pieces, gets the model's answers" (
  work: model.Work,
  requests: Requests,
  piece_sizes: PieceSizes,
) with scenarios {
  var commands = "", expected = ""
  for Request { kind, database, query, ends_in_crlf } in requests {
    search = model.Search { kind, database, query }
    commands.add(search.line() + if ends_in_crlf { "\r\n" } else { "\n" })
    expected.add(crlf(model.answer(work.indexes(), search).join("\n")))
  }

  files = [work.file(0), work.file(1), work.file(2)]
  with_files(
    [("c.txt", files[0].bytes), ("a.txt", files[1].bytes), ("b.txt", files[2].bytes)],
    () => {
      var received = List<u8>(), start = 0
      for size in piece_sizes {
        piece = commands.bytes[start..].first_items(size)
        received.append(write_bytes("a", piece, 1s).bytes())
        start += piece.size
      }

      received.append(write_bytes("a", commands.bytes[start..], 1s).bytes())
      expect received == expected.bytes
    },
  )
}

test "a line near the limit gets the same answer wherever its end is cut" with scenarios {
  with_server(() => {
    for size in 6143..=6146 {
      answer = if size <= 6144 { ok } else { line_too_long }
      for ending in ["\r\n", "\n"] {
        bytes = "{"CLIENT ".pad_end(size, 'x')}{ending}STATUS\r\n"
        for cut in 6142..=size + 3 {
          expect send("a", bytes[..cut]) + send("a", bytes[cut..]) == "{answer}{running}"
        }
      }
    }
  })
}

test "replies that are sent in several pieces stay whole and in order" with scenarios {
  with_list(long_names(), whole => {
    expect ask("{list_all}STATUS\r\n{list_all}QUIT") == "{whole}{running}{whole}{goodbye}"
  })
}

test "clients that send at once each get their own answers" with scenarios {
  with_server(() => {
    expected = batch.map(command => ask(command))
    replies = simulate(only: [], () => {
      tasks.map_index(3, i => send("client-{i}", crlf(batch[i..].join("\n"))))
    })

    for i, received in replies { expect received.cut('\n').1 == some(expected[i..].join("")) }
  })
}

test "a client that leaves partway through a command harms nobody" with scenarios {
  with_server(() => {
    _ = send("b", `DEFINE * "ste`)
    close("b")
    expect ask("STATUS") == running
  })
}
