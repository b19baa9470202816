// These tests run the real main on a simulated machine.
import server/scenarios { CommandResult, run_command }

fn with_tool(scene: fn()) {
  files: [(Str, [u8])] = [
    ("story.txt", "Yes--no.\n"),
    ("latin1.txt", ['a', '\n', 0xe9]),
    ("ap.style", "scores = hyphen\n"),
    ("bad.style", "\ncolumn = wide\n"),
    ("closed.style", "dashes = closed\ncolumn = 10\n"),
    ("wide.style", "column = 20\ndashes = wide\n"),
    ("thin.style", "quotes = thin\n"),
    ("quotes.style", "column = 20\nquotes = wide\n"),
    ("open.txt", "News\nHe said, \"Go.\n"),
  ]
  scenarios.run(main, autostart: false, files: files, scene)
}

test "reads a file or standard input" with scenarios {
  with_tool(() => {
    expect run_command("story.txt") == CommandResult { stdout: "Yes—no.\n" }
    expect run_command("", input: "Up--down\r\nend") == CommandResult { stdout: "Up—down\r\nend" }
    expect run_command("-", input: "Up--down") == CommandResult { stdout: "Up—down" }
    expect run_command("") == CommandResult {}
  })
}

test "copy that can't be read prints nothing" with scenarios {
  with_tool(() => {
    expect run_command("latin1.txt")
      == CommandResult { exit_code: 2, stderr: "setpunct: line 2 of the copy isn't UTF-8\n" }
    expect run_command("none.txt")
      == CommandResult { exit_code: 2, stderr: "setpunct: \"none.txt\": no such file or folder\n" }
  })
}

test "copy with a fault is still set, and the fault is reported" with scenarios {
  with_tool(() => {
    expect run_command("open.txt") == CommandResult {
      exit_code: 1,
      stdout: "News\nHe said, “Go.\n",
      stderr: "open.txt:2:10: this quotation is never closed: \"Go.\n",
    }

    expect run_command("", input: "Go.\"").stderr
      == "stdin:1:4: this closing mark has no opening mark: Go.\"\n"
  })
}

test "--wrapped lets a quotation run on from line to line" with scenarios {
  with_tool(() => {
    for next in ["\n\n", "\r\n \r\n", "\n   ", "\n@Body:"] {
      typed = " \"One\ntwo\nthree.{next}\"Four\nfive.\"\n"
      expect run_command("--wrapped", input: typed)
        == CommandResult { stdout: " “One\ntwo\nthree.{next}“Four\nfive.”\n" }
      expect run_command("", input: typed).exit_code == 1
      expect run_command("--wrapped", input: "\"One{next}two.\"").exit_code == 1
    }
  })
}

test "--style chooses the paper's style sheet" with scenarios {
  with_tool(() => {
    typed = "won 21-14--for $5-$10"
    expect run_command("", input: typed) == CommandResult { stdout: "won 21–14—for $5–$10" }
    expect run_command("--style ap.style", input: typed)
      == CommandResult { stdout: "won 21-14—for $5-$10" }
    expect run_command("-s bad.style story.txt") == CommandResult {
      exit_code: 2,
      stderr: "setpunct: bad.style:2: expected column = and a whole number, 1 or more\n",
    }

    expect run_command("-s none.style story.txt") == CommandResult {
      exit_code: 2,
      stderr: "setpunct: \"none.style\": no such file or folder\n",
    }
  })
}

test "--column overrides the sheet's limit" with scenarios {
  with_tool(() => {
    expect run_command("--column 9", input: "Mr. Smith")
      == CommandResult { stdout: "Mr.\u{a0}Smith" }
    expect run_command("-c 8 -s ap.style", input: "Mr. Smith")
      == CommandResult { stdout: "Mr. Smith" }
    expect run_command("--column 0").exit_code == 2
  })
}

test "a report points into the typed copy, whatever spaces are removed" with scenarios {
  with_tool(() => {
    typed = "Ask Mr. Lee -- he knows.\nAsk Ms. Lee -- she called it \"a mistake.\n"
    expect run_command("-s closed.style", input: typed) == CommandResult {
      exit_code: 1,
      stdout: "Ask Mr.\u{a0}Lee—he knows.\nAsk Ms. Lee—she called it “a mistake.\n",
      stderr: "stdin:2:30: this quotation is never closed: \"a mistake.\n",
    }
  })
}

test "an unknown style of dash is refused" with scenarios {
  with_tool(() => {
    expect run_command("-s wide.style", input: "We--all knew.\n") == CommandResult {
      exit_code: 2,
      stderr: "setpunct: wide.style:2: expected dashes = as-typed, dashes = spaced or dashes = closed\n",
    }
  })
}

test "a report points into the typed copy, whatever thin spaces are added" with scenarios {
  with_tool(() => {
    typed = "\"He said, 'No.'\" She called it \"a mistake.\n"
    expect run_command("-s thin.style", input: typed) == CommandResult {
      exit_code: 1,
      stdout: "“He said, ‘No.’\u{202f}” She called it “a mistake.\n",
      stderr: "stdin:1:32: this quotation is never closed: \"a mistake.\n",
    }
  })
}

test "an unknown style of quotes is refused" with scenarios {
  with_tool(() => {
    expect run_command("-s quotes.style", input: "\"Hello.\"\n") == CommandResult {
      exit_code: 2,
      stderr: "setpunct: quotes.style:2: expected quotes = as-typed or quotes = thin\n",
    }
  })
}
