import ./helpers { Scrap, Settings, is_unchanged, joined, picked, places, problems, reports, set }

test "a tag comes out as it went in, and the text around it is set" {
  tag = each(
    "<i>",
    "</i>",
    `<span class="a--b" title='it - is'>`,
    `<a title="1 > 0 -- <b>yes</b>" alt = 'a > -- b'>`,
    "<a\n  href=\"a--b\"\r\n  title=\"one --\ntwo\"\n>",
    `<a title="never -- closed>`,
    "<a\nhref=\"a--b\"title=\"c--d\">",
    "<!-- half\nclosed=\"yes\">",
    "<!-- the desk's note -- <b> \"cut\"\nthis -->",
    "<CharStyle:Agate - 6 pt>",
    `<f"Times--Bold">`,
    "<@Lead - in>",
    "<$>",
  )

  expect set("yes--{tag}no--{tag}") == "yes—{tag}no—{tag}"
}

test "a tag may be wrapped before any of its parts" {
  expect is_unchanged(
    each(
      "<iframe src=\"a--b\"\n  allowfullscreen>",
      "<input\n  disabled\n  value=\"a--b\">",
      "<img src=\"a\"\n  photo_id=\"21-14\"\n  alt = \"b\">",
      "<!DOCTYPE nitf PUBLIC \"-//IPTC//DTD NITF 3.4//EN\"\n  \"nitf.dtd\">",
    )
  )
}

test "a wrapped tag may have a framework's attributes" {
  tag = "<a href=\"x\"\n  @click=\"n--\" (tap)=\"go('a')\"\n  [b]=\"1-2\" #c=\"d\" *e=\"f\">"
  typed = "<p>\"Hi,\" he said. {tag}\"More\"--now</a></p>\n<p>Ages <5--not >6.</p>\n"
  expect set(typed) == "<p>“Hi,” he said. {tag}“More”—now</a></p>\n<p>Ages <5—not >6.</p>\n"
  expect reports(typed) == []
}

test "a DOCTYPE may hold declarations" {
  doctype = each(
    `<!DOCTYPE nitf SYSTEM "nitf.dtd" [<!ENTITY a "b">]>`,
    "<!DOCTYPE nitf SYSTEM \"nitf.dtd\" [\n<!ENTITY a \"b--c\">\n]>",
  )

  typed = "{doctype}\n<p>\"Hi,\" he said.</p>"
  expect set(typed) == "{doctype}\n<p>“Hi,” he said.</p>"
  expect reports(typed) == []
}

test "a DOCTYPE that's never closed hides no copy" {
  start = each("<!DOCTYPE a [<!ENTITY b \"c\">\n<p>", "<!DOCTYPE a>", "<!DOCTYPE a \"b>")
  expect set("{start}Yes--\"no\" [sic]>") == "{start}Yes—“no” [sic]>"
}

test "a broken tag doesn't expose a sound one after it" {
  expect is_unchanged("<a href=\"x>Go <a\n  href=\"a--b\">")
}

test "a comment that's never closed ends at its bracket, as any tag would" {
  expect set("yes--<!-- a -- b>no--") == "yes—<!-- a -- b>no—"
  expect set("Mr. Lee<!--note>", "column = 7") == "Mr.\u{a0}Lee<!--note>"
}

test "a value that's never closed doesn't reach to the next tag's value" {
  expect set(`<a href="x>Go--now <a href="/y">`) == `<a href="x>Go—now <a href="/y">`
}

test "a paragraph style starts its line" {
  expect set("@Body - First:yes--no\n@Cut--line:a") == "@Body - First:yes—no\n@Cut--line:a"
  expect set("\u{feff}@Body - First:yes--no") == "\u{feff}@Body - First:yes—no"
  expect set("ask @desk--now: go") == "ask @desk—now: go"
}

test "angle brackets that aren't a tag are text" {
  expect set("3 < 4--and 5 > 4") == "3 < 4—and 5 > 4"
  expect set("at <5--not >6") == "at <5—not >6"
  expect set("x<y--so\nthen--y>x") == "x<y—so\nthen—y>x"
  expect set("x<y--so <i>yes</i>") == "x<y—so <i>yes</i>"
}

test "rules see through a tag that only styles" {
  expect set("<b>yes </b>-<i> no</i>") == "<b>yes </b>—<i> no</i>"
  expect is_unchanged("<b>- eggs</b>")
}

test "some tags start a new line" {
  expect is_unchanged("<P>eggs </p><p> - milk <br/> - bread <ParaStyle:List> - jam")
}

test "a paragraph style's name may have punctuation" {
  tag = each(
    "@Editor's Note:",
    "@Q&A - Body:",
    "@Head (2--col):",
    "@By/Mr. Lee:",
    `@Body=[S"","Body"]`,
  )
  expect set("{tag}\"Yes--no\"", "") == "{tag}“Yes—no”"
}

test "InDesign's and XPress's definitions, escapes and codes are kept" {
  expect is_unchanged(
    each(
      "<DefineParaStyle:Editor's Note - Body=<Nextstyle:Body><cFont:Times>>",
      `<ParaStyle:Head \> Deck - Two>`,
      "<CharStyle:<0x00C9>mile - 2>",
      `@Editor's Note - 2=<Bf"Times">`,
      `<-f"Times">`,
    )
  )
}

test "a color keeps its name" {
  colors = "<ColorTable:=<Black:COLOR:CMYK:Process:0,0,0,1>"
    + "<50-50 Blue:COLOR:CMYK:Process:0.5,0.5,0,0><80's Pink:COLOR:CMYK:Process:0,0.5,0,0>>\n"
  typed = "{colors}<ParaStyle:Body>\"It was <cColor:50-50 Blue>50-50<cColor:>,\" he said.\n"
  expect set(typed)
    == "{colors}<ParaStyle:Body>“It was <cColor:50-50 Blue>50–50<cColor:>,” he said.\n"
  expect reports(typed) == []
}

test "a definition that's never closed hides no copy" {
  start = "<ColorTable:=<Black:COLOR:CMYK:Process:0,0,0,1>\n<ParaStyle:Body>"
  expect set("{start}\"Yes\"--and 5 > 4") == "{start}“Yes”—and 5 > 4"
}

test "a line that starts with a handle is text if no style could have that name" {
  expect set(`@mayor said "no"--at 9:30`) == "@mayor said “no”—at 9:30"
  expect set("@mayor--see <CharStyle:A - B>") == "@mayor—see <CharStyle:A - B>"
  expect set("@mayor--see https://a/b--c") == "@mayor—see https://a/b--c"
}

// What the text inside a tag is made of. Most of these would be set if they were copy.
type Filling = ascii(Printable) | scrap(Scrap)
type Printable = u8 where ' ' <= it <= '~'

// `barred` has the characters that the tag's syntax doesn't allow there.
fn filled(fillings: [Filling], barred: Str) -> Text {
  text = fillings.map(filling => match filling {
    :ascii(byte) => "{Char(byte)}"
    :scrap(scrap) => "{scrap.text}"
  })

  Text.from_chars(text.join("").char_list().filter(c => not barred.char_list().has(c)))
}

table Opener   | text: Str {
  html         | "<a"
  closing      | "</"
  xml          | "<_x"
  accented     | "<é"
  doctype      | "<!D"
  instruction  | "<?xml"
  indesign     | "<CharStyle:"
  xpress_style | "<@"
  xpress_plain | "<$"
  xpress_rule  | "<*"
  xpress_char  | "<\\"
  xpress_raise | "<+"
  xpress_lower | "<-f"
  xpress_box   | "<&"
}

table Gap  | text: Str {
  space    | " "
  line     | "\n"
  indented | " \r\n\t"
}

// An attribute's name is any run of these.
const name_parts: List<Text> = [
  "hidden", "X", "é", "2", "-x", ":", "_", ".", "@", "#", "*", "(", ")", "[", "]",
]

data Name { first: u8, rest: List<u8> }

fn Name.text(self) -> Text {
  name = ([@first] + @rest).map(pick => picked(name_parts, pick)).join("")

  // A line that holds only an end mark ends the story, even inside a tag.
  if name == "###" or name.ends_with(":###") { "{name}x" } else { name }
}

// The gaps are those before and after the equals sign.
type Value = absent | bare | quoted(Gap?, Gap?, is_single: Bool, List<Filling>)

data Attribute { gap: Gap, name: Name, value: Value }

fn Attribute.text(self) -> Text {
  value = match @value {
    :absent => ""
    :bare => "=21-14"
    :quoted(before, after, is_single, text) => {
      quote = if is_single { "'" } else { "\"" }
      "{before?.text else ""}={after?.text else ""}{quote}{filled(text, quote)}{quote}"
    }
  }

  "{@gap.text}{@name.text()}{value}"
}

// InDesign escapes a name's brackets, and writes a character outside ASCII as its code.
fn indesign_name(fillings: [Filling]) -> Text {
  escaped = filled(fillings, "\r\n").replace(`\`, `\\`).replace("<", `\<`).replace(">", `\>`)
  escaped.replace("É", "<0x00C9>").replace("’", "<0x2019>").replace("\u{a0}", "<0x00A0>")
}

data Color { gap: Gap?, name: List<Filling> }

fn Color.text(self) -> Text {
  "{@gap?.text else ""}<{indesign_name(@name)}:COLOR:CMYK:Process:0.5,0.5,0,0>"
}

// What XML allows between a DOCTYPE's square brackets.
type Declaration =
  | entity(is_single: Bool, List<Filling>)
  | element
  | reference
  | comment(List<Filling>)
  | instruction(List<Filling>)

fn Declaration.text(self) -> Text {
  match self {
    :entity(is_single, value) => {
      quote = if is_single { "'" } else { "\"" }
      "<!ENTITY a-1-2 {quote}]>{filled(value, quote)}{quote}>"
    }
    :element => "<!ELEMENT p (#PCDATA|a--b)*>"
    :reference => "%iso-8859-1;"
    :comment(text) => Sample.comment(text).text()
    :instruction(text) => "<?page {filled(text, "?")}?>"
  }
}

type Sample =
  | paragraph_style(List<Filling>)
  | definition(List<Filling>, List<Filling>)
  | character_definition(List<Filling>)
  | indesign_style(List<Filling>, is_definition: Bool)
  | color_table(Color, List<Color>, Gap?)
  | code(Opener, List<Filling>)
  | element(List<Attribute>)
  | doctype(Gap, List<(Gap, List<Filling>)>, (List<(Declaration, Gap?)>, Gap?)?)
  | comment(List<Filling>)

fn Sample.text(self) -> Text {
  barred_in_name = "\"“”:=@<\r\n"
  match self {
    :paragraph_style(name) => "\n@{filled(name, barred_in_name)}:"
    :definition(name, parent) =>
      "\n@{filled(name, barred_in_name)}=[S\"{filled(parent, "{barred_in_name}]")}\",\"\"]"
    :character_definition(name) => "\n@{filled(name, barred_in_name)}=<Bf\"Times\">"
    :indesign_style(name, is_definition) => {
      escaped = indesign_name(name)
      if is_definition { "<DefineCharStyle:{escaped}=<cFont:Times>>" } else { "<cstyle:{escaped}>" }
    }
    :color_table(first, rest, gap) =>
      "<ColorTable:={first.text()}{rest.map(color => color.text()).join("")}{gap?.text else ""}>"
    :code(opener, rest) => "{opener.text}{filled(rest, "<>\r\n")}>"
    :element(attributes) => "<span{attributes.map(attribute => attribute.text()).join("")}>"
    :doctype(gap, ids, declarations) => {
      quoted = ids.map(((before, id)) => "{before.text}\"{filled(id, "\"<>")}\"")
      start = "<!DOCTYPE html{gap.text}PUBLIC{quoted.join("")}"
      some((all, last_gap)) = declarations else return "{start}>"
      inner = all.map(((declaration, after)) => "{declaration.text()}{after?.text else ""}")
      "{start}{gap.text}[{inner.join("")}]{last_gap?.text else ""}>"
    }
    :comment(text) => "<!-- {filled(text, "").replace("->", "- >")} -->"
  }
}

test "any tag is kept, and hides nothing that's around it" (sample: Sample, is_wrapped: Bool) {
  tag = sample.text()
  expect set("yes--{tag}no--way", "", is_wrapped) == "yes—{tag}no—way"
  expect reports("yes--{tag}no--way", is_wrapped) == []
}

test "any tag is kept, whatever is around it" (
  before: List<Scrap>,
  sample: Sample,
  after: List<Scrap>,
  is_wrapped: Bool,
) {
  // Without the word, two slashes could follow a style's colon, and make it an address's.
  tag = sample.text()
  expect set("{joined(before)}{tag}a{joined(after)}", "", is_wrapped).contains(tag)
}

test "any element is kept after a tag whose value is never closed" (attributes: List<Attribute>) {
  tag = Sample.element(attributes).text()
  expect set("<a href={each("\"", "'")}x>Go <b\nid=\"a\" class='b'>{tag}").ends_with(tag)
  if not tag.has('\'') { expect set("<a href='x>Go {tag} players' <i>").contains(tag) }
}

test "an embedded style sheet comes out as it went in" {
  expect is_unchanged("<style>p \{ font-family: \"Times\"; --gap: 0 }</style>")
}

test "a script takes no room, ends no paragraph and has no marks" {
  sheet = `<style>p { font-family: "Times"; --gap: 0 }</style>`
  script = """
    <SCRIPT type="module">
    let s = 'Mr. Lee', n = 5-2;
    if (n<s.length) n--; // "odd
    </SCRIPT>
    """
  typed = "{sheet}\n<p>\"Ask Mr. {script}Lee--he knows,\" she said.</p>\n"
    + "<p>Ask Mr. {sheet}Lee now.</p>\n"
  expect set(typed, "column = 7")
    == "{sheet}\n<p>“Ask Mr. {script}Lee—he knows,” she said.</p>\n"
      + "<p>Ask Mr.\u{a0}{sheet}Lee now.</p>\n"
  expect reports(typed) == []
}

test "a script or style tag that closes itself, or isn't closed in its story, is an ordinary tag" {
  typed = """
    <script src="a.js"/>"One," he said. <script>f("x")</script>
    <style>"Two," she said.
    ###
    "Three," he said.</style>
    """
  expect reports(typed) == []
  expect set(typed) == """
    <script src="a.js"/>“One,” he said. <script>f("x")</script>
    <style>“Two,” she said.
    ###
    “Three,” he said.</style>
    """
}

table Language | opening: Str | closing: Str | other: Str {
  script       | "script"     | "script"     | "style"
  style        | "style"      | "style"      | "script"
  capitals     | "SCRIPT"     | "Script"     | "STYLE"
  mixed        | "Style"      | "STYLE"      | "script"
}

// A line of code. The decoys look like the element's own tags, and don't end it.
type Code = text(List<Filling>) | reopening | longer_name | other_closing | comment_start | blank

data Embedded { language: Language, attributes: List<Attribute>, code: List<Code>, gap: Gap? }

fn Embedded.text(self) -> Text {
  (opening, closing) = (@language.opening, @language.closing)
  lines = @code.map(line => match line {
    :text(fillings) => filled(fillings, "#0")  // A line with an end mark would end the story.
    :reopening => "<{opening}>"
    :longer_name => "</{closing}s> </{closing}-x>"
    :other_closing => "</{@language.other}>"
    :comment_start => "<!--"
    :blank => ""
  })

  attributes = @attributes.map(attribute => attribute.text()).join("")
  "<{opening}{attributes}>{lines.join("\n")}</{closing}{@gap?.text else ""}>"
}

test "any script or style sheet is kept, and the copy is set as it is around one tag" (
  before: List<Scrap>,
  embedded: Embedded,
  after: List<Scrap>,
  is_wrapped: Bool,
) {
  (element, sheet) = (embedded.text(), "column = 8")
  model = "{joined(before)}<u>{joined(after)}<u>\"end\""
  typed = model.replace("<u>", element)
  expect set(typed, sheet, is_wrapped) == set(model, sheet, is_wrapped).replace("<u>", element)
  expect problems(typed, is_wrapped) == problems(model, is_wrapped)
}

test "the lines of a script or a style sheet don't split an indented block" (embedded: Embedded) {
  expect reports("  \"One {embedded.text()} two\n  three.\"", true) == []
}

test "no other element's text is kept" {
  name = each("code", "scripts", "style-x", "Style:Body", "noscript")
  expect set("<{name}>a--b</{name}></script></style>") == "<{name}>a—b</{name}></script></style>"
}

test "XPress's plain type cuts no sentence, and the next story's <P> is HTML's" {
  typed = """
    @Body:"I read <I>The Courier<P>'s story," he said.
    He said "I loved <I>Jaws<P>" and left.
    He saw <I>Jaws<P> - twice.
    Ask Mr. <B>Lee<P>--Johnson now, or Mr. <B>Lee<P> later.
    ###
    <P>"We lost.<P>"We did," he said.
    """
  expect reports(typed) == []
  expect set(typed, "column = 8") == """
    @Body:“I read <I>The Courier<P>’s story,” he said.
    He said “I loved <I>Jaws<P>” and left.
    He saw <I>Jaws<P> — twice.
    Ask Mr. <B>Lee<P>—Johnson now, or Mr.\u{a0}<B>Lee<P> later.
    ###
    <P>“We lost.<P>“We did,” he said.
    """
}

// Copy with no paragraph style. Each scrap may have a ¶ after it, which stands for a tag.
fn with_places(scraps: [(Scrap, Bool)]) -> Text {
  unstyled = scraps.filter(((scrap, _)) => scrap is not :paragraph_style)
  unstyled.map(((scrap, has_place)) => "{scrap.text}{if has_place { "¶" } else { "" }}").join("")
}

// Expects the same marks, spaces and reports as from `model`, which has other tags in place of <P>.
fn check_plain_type(typed: Str, model: Str, settings: Settings, is_wrapped: Bool) {
  expect as_plain_type(set(typed, settings.sheet(), is_wrapped))
    == as_plain_type(set(model, settings.sheet(), is_wrapped))
  expect places(typed, is_wrapped) == places(model, is_wrapped)
}

fn as_plain_type(printed: Str) -> Text { printed.replace("<$>", "<P>").replace("<p>", "<P>") }

table XPressStyle | text: Str {
  applied         | "@Body:"
  unnamed         | "@$:"
  marked          | "\u{feff}@Body Text:"
  defined         | `@Body=[S"","Body"]`
}

test "<P> is <$> from a story's first paragraph style to its end, and <p> elsewhere" (
  before: List<(Scrap, Bool)>,
  style: XPressStyle,
  within: List<(Scrap, Bool)>,
  next_story: List<(Scrap, Bool)>,
  settings: Settings,
  is_wrapped: Bool,
) {
  start = "{with_places(before)}\n"
  xpress = "{style.text}a{with_places(within)}"
  rest = "{each("\n###\n", "\n@Body:-30-\n", "\u{c}")}{with_places(next_story)}"
  check_plain_type(
    "{start}{xpress}{rest}".replace("¶", "<P>"),
    "{start}{xpress.replace("¶", "<$>")}{rest}".replace("¶", "<p>"),
    settings,
    is_wrapped,
  )
}

test "only a bare capital <P> is XPress's, and only after a style that's no part of another tag" {
  (start, tag) = each(
    ("@Body:", "<p>"),
    ("@Body:", "</P>"),
    ("@Body:", "<P >"),
    ("@Body:", "<P id=a>"),
    ("\u{feff}", "<P>"),
    ("Ask @desk: ", "<P>"),
    ("<style>\n@page :first \{}</style>", "<P>"),
    ("<a\n@update:x=\"y\">", "<P>"),
  )

  expect is_unchanged("{start}eggs {tag} - milk")
}
