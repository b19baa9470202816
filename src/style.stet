// A paper's style sheet, and the text that it's read from.

pub type Column = Int where it >= 1

pub type ScoreMark = en_dash | hyphen

pub type DashStyle = as_typed | spaced | closed

pub type QuoteStyle = as_typed | thin

pub data Sheet {
  column: Column,
  scores: ScoreMark,
  dashes: DashStyle,
  quotes: QuoteStyle,
  titles: Set<Text>,
  units: Set<Text>,
  labels: Set<Text>,
  calendar: Set<Text>,
}

pub table Mistake | message: LogLine {
  no_equals       | "expected a setting, such as column = 30"
  unknown_setting | "the settings are column, scores, dashes, quotes, titles, units, labels and calendar"
  bad_column      | "expected column = and a whole number, 1 or more"
  bad_scores      | "expected scores = en-dash or scores = hyphen"
  bad_dashes      | "expected dashes = as-typed, dashes = spaced or dashes = closed"
  bad_quotes      | "expected quotes = as-typed or quotes = thin"
  comma           | "put spaces between the words of a list, and no commas"
}

pub data Invalid { line_number: Int, mistake: Mistake }

const built_in_text: [u8] = embed "../styles/default.style"

pub fn built_in() -> Sheet {
  blank = Sheet {
    column: 1,
    scores: :hyphen,
    dashes: :as_typed,
    quotes: :as_typed,
    titles: Set(),
    units: Set(),
    labels: Set(),
    calendar: Set(),
  }

  text = built_in_text.utf8() else panic("the built-in style sheet is UTF-8")
  amended(blank, text) catch _ { panic("the built-in style sheet is valid") }
}

// A paper's sheet lists only how it differs from the built-in one.
pub fn parse(text: Str) -> Sheet { amended(built_in(), text) }

fn amended(take sheet: Sheet, text: Str) -> Sheet {
  for index, line in text.replace("\r\n", "\n").replace("\r", "\n").lines() {
    setting = without_comment(line)
    if setting.is_empty() { continue }
    sheet.apply(setting.join(" ")) catch mistake {
      fail Invalid { line_number: index + 1, mistake }
    }
  }

  sheet
}

fn without_comment(line: Str) -> List<Str> {
  var words = line.words().list()
  words.truncate(words.find_where(word => word.starts_with("#")) else words.size)
  words
}

type Operator = replace | add | remove

fn Sheet.apply(edit self, setting: Str) {
  (left, some(right)) = setting.cut('=') else fail Mistake.no_equals
  (name, operator) = if left.strip_suffix("+") is some(rest) {
    (rest, Operator.add)
  } else if left.strip_suffix("-") is some(rest) {
    (rest, Operator.remove)
  } else {
    (left, Operator.replace)
  }

  value = right.trim()
  match name.trim() {
    "column" if operator is :replace => @column = parse_column(value) else fail Mistake.bad_column
    "column" => fail Mistake.bad_column
    "scores" if operator is :replace and value == "en-dash" => @scores = :en_dash
    "scores" if operator is :replace and value == "hyphen" => @scores = :hyphen
    "scores" => fail Mistake.bad_scores
    "dashes" if operator is :replace and value == "as-typed" => @dashes = :as_typed
    "dashes" if operator is :replace and value == "spaced" => @dashes = :spaced
    "dashes" if operator is :replace and value == "closed" => @dashes = :closed
    "dashes" => fail Mistake.bad_dashes
    "quotes" if operator is :replace and value == "as-typed" => @quotes = :as_typed
    "quotes" if operator is :replace and value == "thin" => @quotes = :thin
    "quotes" => fail Mistake.bad_quotes
    "titles" => change_list(edit @titles, operator, value)
    "units" => change_list(edit @units, operator, value)
    "labels" => change_list(edit @labels, operator, value)
    "calendar" => change_list(edit @calendar, operator, value)
    else => fail Mistake.unknown_setting
  }
}

fn parse_column(text: Str) -> Column? { Column.of(try text.parse_digits(10)) }

fn change_list(edit list: Set<Text>, operator: Operator, words: Str) {
  if words.has(',') { fail Mistake.comma }
  if operator is :replace { list = Set() }
  for word in words.words() {
    entry = with_plain_marks(word.char_list())
    if operator is :remove { list.swap_remove(entry) } else { list.add(entry) }
  }
}

// A list's words are compared in this form, which is the same before and after they've been set.
pub fn with_plain_marks(word: [Char]) -> Text {
  var plain = ""
  for c in word {
    match c {
      '\'' | '`' | '‘' | '’' | '′' => plain.push('\'')
      '"' | '“' | '”' | '\u{2033}' => plain.add("''")
      '-' | '–' | '—' => if not plain.ends_with("-") { plain.push('-') }
      else => plain.push_char(c)
    }
  }

  plain
}
