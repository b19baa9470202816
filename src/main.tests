// These tests run the real main on a simulated machine.
import server/scenarios { CommandResult, run_command }

fn with_tool(scene: fn()) {
  files: [(Str, [u8])] = [
    ("story.txt", "Yes--no.\n"),
    ("latin1.txt", ['a', '\n', 0xe9]),
    ("ap.style", "scores = hyphen\n"),
    ("bad.style", "\ncolumn = wide\n"),
    ("closed.style", "dashes = closed\ncolumn = 10\n"),
    ("wide.style", "column = 20\ndashes = wide\n"),
    ("thin.style", "quotes = thin\n"),
    ("quotes.style", "column = 20\nquotes = wide\n"),
    ("narrow.style", "quotes = thin\ncolumn = 8\n"),
    ("commas.style", "# Ours\ntitles += Ald., Supt.\n"),
    (
      "paper.style",
      "# Ours\ncolumn = 4\ntitles += Ald.\ntitles -= Mr.\nunits += km/h  # speeds\nlabels = Ward\n",
    ),
    ("two.txt", "\"We won.\"\r\n\u{c}We lost,\" she said.\r\n"),
    ("open.txt", "News\nHe said, \"Go.\n"),
  ]
  scenarios.run(main, autostart: false, files: files, scene)
}

test "reads a file or standard input" with scenarios {
  with_tool(() => {
    expect run_command("story.txt") == CommandResult { stdout: "Yes—no.\n" }
    expect run_command("", input: "Up--down\r\nend") == CommandResult { stdout: "Up—down\r\nend" }
    expect run_command("-", input: "Up--down") == CommandResult { stdout: "Up—down" }
    expect run_command("") == CommandResult {}
  })
}

test "copy that can't be read prints nothing" with scenarios {
  with_tool(() => {
    expect run_command("latin1.txt")
      == CommandResult { exit_code: 2, stderr: "setpunct: line 2 of the copy isn't UTF-8\n" }
    expect run_command("none.txt")
      == CommandResult { exit_code: 2, stderr: "setpunct: \"none.txt\": no such file or folder\n" }
  })
}

test "copy with a fault is still set, and the fault is reported" with scenarios {
  with_tool(() => {
    expect run_command("open.txt") == CommandResult {
      exit_code: 1,
      stdout: "News\nHe said, “Go.\n",
      stderr: "open.txt:2:10: this quotation is never closed: \"Go.\n",
    }

    expect run_command("", input: "Go.\"").stderr
      == "stdin:1:4: this closing mark has no opening mark: Go.\"\n"
  })
}

test "--wrapped lets a quotation run on from line to line" with scenarios {
  with_tool(() => {
    for next in ["\n\n", "\r\n \r\n", "\n   ", "\n@Body:"] {
      typed = " \"One\ntwo\nthree.{next}\"Four\nfive.\"\n"
      expect run_command("--wrapped", input: typed)
        == CommandResult { stdout: " “One\ntwo\nthree.{next}“Four\nfive.”\n" }
      expect run_command("", input: typed).exit_code == 1
      expect run_command("--wrapped", input: "\"One{next}two.\"").exit_code == 1
    }
  })
}

test "--style chooses the paper's style sheet" with scenarios {
  with_tool(() => {
    typed = "won 21-14--for $5-$10"
    expect run_command("", input: typed) == CommandResult { stdout: "won 21–14—for $5–$10" }
    expect run_command("--style ap.style", input: typed)
      == CommandResult { stdout: "won 21-14—for $5-$10" }
    expect run_command("-s bad.style story.txt") == CommandResult {
      exit_code: 2,
      stderr: "setpunct: bad.style:2: expected column = and a whole number, 1 or more\n",
    }

    expect run_command("-s none.style story.txt") == CommandResult {
      exit_code: 2,
      stderr: "setpunct: \"none.style\": no such file or folder\n",
    }
  })
}

test "--column overrides the sheet's limit" with scenarios {
  with_tool(() => {
    expect run_command("--column 9", input: "Mr. Smith")
      == CommandResult { stdout: "Mr.\u{a0}Smith" }
    expect run_command("-c 8 -s ap.style", input: "Mr. Smith")
      == CommandResult { stdout: "Mr. Smith" }
    expect run_command("--column 0").exit_code == 2
  })
}

test "a report points into the typed copy, whatever spaces are removed" with scenarios {
  with_tool(() => {
    typed = "Ask Mr. Lee -- he knows.\nAsk Ms. Lee -- she called it \"a mistake.\n"
    expect run_command("-s closed.style", input: typed) == CommandResult {
      exit_code: 1,
      stdout: "Ask Mr.\u{a0}Lee—he knows.\nAsk Ms. Lee—she called it “a mistake.\n",
      stderr: "stdin:2:30: this quotation is never closed: \"a mistake.\n",
    }
  })
}

test "an unknown style of dash is refused" with scenarios {
  with_tool(() => {
    expect run_command("-s wide.style", input: "We--all knew.\n") == CommandResult {
      exit_code: 2,
      stderr: "setpunct: wide.style:2: expected dashes = as-typed, dashes = spaced or dashes = closed\n",
    }
  })
}

test "a report points into the typed copy, whatever thin spaces are added" with scenarios {
  with_tool(() => {
    typed = "\"He said, 'No.'\" She called it \"a mistake.\n"
    expect run_command("-s thin.style", input: typed) == CommandResult {
      exit_code: 1,
      stdout: "“He said, ‘No.’\u{202f}” She called it “a mistake.\n",
      stderr: "stdin:1:32: this quotation is never closed: \"a mistake.\n",
    }
  })
}

test "an unknown style of quotes is refused" with scenarios {
  with_tool(() => {
    expect run_command("-s quotes.style", input: "\"Hello.\"\n") == CommandResult {
      exit_code: 2,
      stderr: "setpunct: quotes.style:2: expected quotes = as-typed or quotes = thin\n",
    }
  })
}

test "a list with commas is refused" with scenarios {
  with_tool(() => {
    expect run_command("-s commas.style", input: "We--all knew.\n") == CommandResult {
      exit_code: 2,
      stderr: "setpunct: commas.style:2: put spaces between the words of a list, and no commas\n",
    }
  })
}

test "a paper's lists say what's tied, within the column that's given" with scenarios {
  with_tool(() => {
    printed = "Ald.~Ray and Mr. Fox of Ward~5 saw No. 2 go 5~miles at 40~km/h"
      + " with Ald. Krishnamoorthi.\n"
    expect run_command("-s paper.style -c 12", input: printed.replace("~", " "))
      == CommandResult { stdout: printed.replace("~", "\u{a0}") }
  })
}

test "a character's code and a thin space each take one place in the column" with scenarios {
  with_tool(() => {
    typed = "Ask Mr. Jos<0x00E9> or Mr. Ren<0x00E9>e.\n\"'Hi'\"\n"
    expect run_command("-s narrow.style", input: typed) == CommandResult {
      stdout: "Ask Mr.\u{a0}Jos<0x00E9> or Mr. Ren<0x00E9>e.\n“\u{202f}‘Hi’\u{202f}”\n",
    }
  })
}

test "a form feed takes a column in a report, and starts no line" with scenarios {
  with_tool(() => {
    result = run_command("two.txt")
    expect result.exit_code == 1 and result.stdout == "“We won.”\r\n\u{c}We lost,” she said.\r\n"
    expect result.stderr.starts_with("two.txt:2:10: this closing mark has no opening mark")
  })
}

test "a definition starts XPress copy, -WIDE makes inches, and °F keeps no hyphens" with scenarios {
  with_tool(() => {
    typed = """
      @Body=[S"","Body"]
      "I saw <I>Jaws<P>'s end," he said.
      "We need a 12"-WIDE pipe.
      "Lows are -5°F--10°F," he said.
      """
    printed = """
      @Body=[S"","Body"]
      “I saw <I>Jaws<P>’s end,” he said.
      “We need a 12\u{2033}-WIDE pipe.
      “Lows are -5°F—10°F,” he said.
      """
    expect run_command("", input: "{typed}\n") == CommandResult { stdout: "{printed}\n" }
  })
}
