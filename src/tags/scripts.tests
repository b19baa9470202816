import ../helpers { Scrap, is_unchanged, joined, problems, reports, set }
import ./samples { Attribute, Filling, Gap, filled }

test "an embedded style sheet comes out as it went in" {
  expect is_unchanged("<style>p \{ font-family: \"Times\"; --gap: 0 }</style>")
}

test "a script takes no room, ends no paragraph and has no marks" {
  sheet = `<style>p { font-family: "Times"; --gap: 0 }</style>`
  script = """
    <SCRIPT type="module">
    let s = 'Mr. Lee', n = 5-2;
    if (n<s.length) n--; // "odd
    </SCRIPT>
    """
  typed = "{sheet}\n<p>\"Ask Mr. {script}Lee--he knows,\" she said.</p>\n"
    + "<p>Ask Mr. {sheet}Lee now.</p>\n"
  expect set(typed, "column = 7")
    == "{sheet}\n<p>“Ask Mr. {script}Lee—he knows,” she said.</p>\n"
      + "<p>Ask Mr.\u{a0}{sheet}Lee now.</p>\n"
  expect reports(typed) == []
}

test "a script or style tag that closes itself, or isn't closed in its story, is an ordinary tag" {
  typed = """
    <script src="a.js"/>"One," he said. <script>f("x")</script>
    <style>"Two," she said.
    ###
    "Three," he said.</style>
    """
  expect reports(typed) == []
  expect set(typed) == """
    <script src="a.js"/>“One,” he said. <script>f("x")</script>
    <style>“Two,” she said.
    ###
    “Three,” he said.</style>
    """
}

table Language | opening: Str | closing: Str | other: Str {
  script       | "script"     | "script"     | "style"
  style        | "style"      | "style"      | "script"
  capitals     | "SCRIPT"     | "Script"     | "STYLE"
  mixed        | "Style"      | "STYLE"      | "script"
}

// A line of code. The decoys look like the element's own tags, and don't end it.
type Code = text(List<Filling>) | reopening | longer_name | other_closing | comment_start | blank

data Embedded { language: Language, attributes: List<Attribute>, code: List<Code>, gap: Gap? }

fn Embedded.text(self) -> Text {
  (opening, closing) = (@language.opening, @language.closing)
  lines = @code.map(line => match line {
    :text(fillings) => filled(fillings, "#0")  // A line with an end mark would end the story.
    :reopening => "<{opening}>"
    :longer_name => "</{closing}s> </{closing}-x>"
    :other_closing => "</{@language.other}>"
    :comment_start => "<!--"
    :blank => ""
  })

  attributes = @attributes.map(attribute => attribute.text()).join("")
  "<{opening}{attributes}>{lines.join("\n")}</{closing}{@gap?.text else ""}>"
}

test "any script or style sheet is kept, and the copy is set as it is around one tag" (
  before: List<Scrap>,
  embedded: Embedded,
  after: List<Scrap>,
  is_wrapped: Bool,
) {
  (element, sheet) = (embedded.text(), "column = 8")
  model = "{joined(before)}<u>{joined(after)}<u>\"end\""
  typed = model.replace("<u>", element)
  expect set(typed, sheet, is_wrapped) == set(model, sheet, is_wrapped).replace("<u>", element)
  expect problems(typed, is_wrapped) == problems(model, is_wrapped)
}

test "the lines of a script or a style sheet don't split an indented block" (embedded: Embedded) {
  expect reports("  \"One {embedded.text()} two\n  three.\"", true) == []
}

test "no other element's text is kept" {
  name = each("code", "scripts", "style-x", "Style:Body", "noscript")
  expect set("<{name}>a--b</{name}></script></style>") == "<{name}>a—b</{name}></script></style>"
}
