test "an empty sheet is the built-in one" {
  sheet = parse("")
  expect sheet == built_in()
  expect sheet.column == 30 and sheet.scores == :en_dash and sheet.dashes == :as_typed
  expect sheet.quotes == :as_typed
  expect sheet.titles.has("Mr.") and sheet.titles.has("Mayor") and sheet.units.has("°F")
}

test "a sheet replaces, adds and removes" {
  sheet = parse(
    "\u{feff}# Ours\r\n\r\ncolumn=18 # narrow\r\nscores = hyphen\ntitles += Ald. Supt.\ntitles-=Mr.\nunits = km/h\nlabels =\n"
  )

  expect sheet.column == 18 and sheet.scores == :hyphen
  expect sheet.titles.has("Ald.") and sheet.titles.has("Dr.") and not sheet.titles.has("Mr.")
  expect sheet.units.keys() == ["km/h"] and sheet.labels.is_empty()
}

test "a mistake is refused, with its line" {
  (line, mistake) = each(
    ("column 30", Mistake.no_equals),
    ("colum = 30", Mistake.unknown_setting),
    ("column = 0", Mistake.bad_column),
    ("column = -3", Mistake.bad_column),
    ("column += 3", Mistake.bad_column),
    ("column = 99999999999999999999", Mistake.bad_column),
    ("scores = dash", Mistake.bad_scores),
    ("dashes = wide", Mistake.bad_dashes),
    ("dashes += closed", Mistake.bad_dashes),
    ("quotes = wide", Mistake.bad_quotes),
    ("quotes =", Mistake.bad_quotes),
    ("quotes += thin", Mistake.bad_quotes),
    ("titles = Mr., Mrs.", Mistake.comma),
  )

  expect parse("# Ours\n{line}") fails Invalid(invalid)
    and invalid == Invalid { line_number: 2, mistake }
}

test "a sheet's lines may end as the copy's may" {
  sheet = parse("# Ours\ntitles = Ald.\ncolumn = 18\n".replace("\n", each("\n", "\r\n", "\r")))
  expect sheet.column == 18 and sheet.titles.keys() == ["Ald."]
}

table Line | text: Str {
  comment  | "# Ours"
  blank    | " "
  column   | "column = 18 # narrow"
  titles   | "titles = Ald. Supt."
  units    | "units -= feet"
  mistake  | "scores"
}

table LineEnd | text: Str {
  unix        | "\n"
  windows     | "\r\n"
  old_mac     | "\r"
}

type Parsed = valid(Sheet) | invalid(Invalid)

fn parsed(text: Str) -> Parsed {
  Parsed.valid(parse(text)) catch invalid { :invalid(invalid) }
}

test "how lines end changes neither a sheet nor its mistake" (lines: List<(Line, LineEnd)>) {
  expect parsed(lines.map(((line, end)) => "{line.text}{end.text}").join(""))
    == parsed(lines.map(((line, _)) => "{line.text}\n").join(""))
}
