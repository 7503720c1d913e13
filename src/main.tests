// When the server starts, and when it refuses to. scenes/ has what its clients see.
import server/scenarios { run_command }
import ./scenes/helpers { ask, file_of, listing_in, vol1, with_headings, with_server }

test "the server exits with 2 for a bad option, and with 1 if it can't listen" with scenarios {
  with_server(() => {
    for arguments in [
      "vol1.txt",
      "--listen",
      "--listen nowhere",
      "--listen 127.0.0.1:8091 --fast",
    ] {
      expect run_command(arguments).exit_code == 2
    }

    second = run_command("--listen 127.0.0.1:8090 vol1.txt")
    expect second.exit_code == 1 and second.stdout == ""
  })
}

test "the server doesn't start unless every file is good" with scenarios {
  files: List<(Str, [u8])> = [("vol1.txt", vol1), ("bad.txt", "volume: v\ntitle: T\npages: 1")]
  scenarios.run(main, autostart: false, files: files, () => {
    for (second, message) in [
      ("bad.txt", "bad.txt, line 3: there's no heading: above this line"),
      ("vol1.txt", "vol1.txt: an earlier file has a volume of the same name"),
      ("missing.txt", "missing.txt"),
    ] {
      ended = run_command("--listen 127.0.0.1:8090 vol1.txt {second}")
      expect ended.exit_code == 1 and ended.stdout == ""
      expect ended.stderr.contains(message)
    }
  })
}

fn expect_refused(headings: [Text], message: Str) {
  scenarios.run(main, autostart: false, files: [("v.txt", file_of("v", headings))], () => {
    ended = run_command("--listen 127.0.0.1:8090 v.txt")
    expect ended.exit_code == 1 and ended.stdout == ""
    expect ended.stderr.contains("v.txt, {message}")
  })
}

test "a heading with nothing to see is refused" with scenarios {
  expect_refused(["coal", "\u{200b} \u{ad}"], "line 4: a value is missing")
}

test "a heading that can't be told from an earlier one is refused" with scenarios {
  (first, second) = each(
    ("caf\u{e9}", "cafe\u{301}"),
    ("steamships", "steam\u{ad}ships"),
    ("coal", "coal \u{200b}"),
  )
  expect_refused([first, second], "line 4: this heading is already in the file")
}

test "an invisible character counts toward a heading's size" with scenarios {
  longest = "{"a".repeat(299)}\u{ad}"
  with_headings([longest], () => { expect ask("MATCH v prefix a") == listing_in("v", [longest]) })
}

test "so it can make a heading too long" with scenarios {
  expect_refused(["{"a".repeat(300)}\u{ad}"], "line 3: a value is too long")
}
