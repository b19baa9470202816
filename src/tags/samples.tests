// Generates tags of every format from their syntax.
import ../helpers { Scrap, picked }

// What the text inside a tag is made of. Most of these would be set if they were copy.
pub type Filling = ascii(Printable) | scrap(Scrap)
pub type Printable = u8 where ' ' <= it <= '~'

// `barred` has the characters that the tag's syntax doesn't allow there.
pub fn filled(fillings: [Filling], barred: Str) -> Text {
  text = fillings.map(filling => match filling {
    :ascii(byte) => "{Char(byte)}"
    :scrap(scrap) => "{scrap.text}"
  })

  Text.from_chars(text.join("").char_list().filter(c => not barred.char_list().has(c)))
}

pub table Opener | text: Str {
  html           | "<a"
  closing        | "</"
  xml            | "<_x"
  accented       | "<é"
  doctype        | "<!D"
  instruction    | "<?xml"
  indesign       | "<CharStyle:"
  xpress_style   | "<@"
  xpress_plain   | "<$"
  xpress_rule    | "<*"
  xpress_char    | "<\\"
  xpress_raise   | "<+"
  xpress_lower   | "<-f"
  xpress_box     | "<&"
}

pub table Gap | text: Str {
  space       | " "
  line        | "\n"
  indented    | " \r\n\t"
}

// An attribute's name is any run of these.
const name_parts: List<Text> = [
  "hidden", "X", "é", "2", "-x", ":", "_", ".", "@", "#", "*", "(", ")", "[", "]",
]

pub data Name { first: u8, rest: List<u8> }

fn Name.text(self) -> Text {
  name = ([@first] + @rest).map(pick => picked(name_parts, pick)).join("")

  // A line that holds only an end mark ends the story, even inside a tag.
  if name == "###" or name.ends_with(":###") { "{name}x" } else { name }
}

// The gaps are those before and after the equals sign.
pub type Value = absent | bare | quoted(Gap?, Gap?, is_single: Bool, List<Filling>)

pub data Attribute { gap: Gap, name: Name, value: Value }

pub fn Attribute.text(self) -> Text {
  value = match @value {
    :absent => ""
    :bare => "=21-14"
    :quoted(before, after, is_single, text) => {
      quote = if is_single { "'" } else { "\"" }
      "{before?.text else ""}={after?.text else ""}{quote}{filled(text, quote)}{quote}"
    }
  }

  "{@gap.text}{@name.text()}{value}"
}

// InDesign escapes a name's brackets, and writes a character outside ASCII as its code.
fn indesign_name(fillings: [Filling]) -> Text {
  escaped = filled(fillings, "\r\n").replace(`\`, `\\`).replace("<", `\<`).replace(">", `\>`)
  escaped.replace("É", "<0x00C9>").replace("’", "<0x2019>").replace("\u{a0}", "<0x00A0>")
}

pub data Color { gap: Gap?, name: List<Filling> }

fn Color.text(self) -> Text {
  "{@gap?.text else ""}<{indesign_name(@name)}:COLOR:CMYK:Process:0.5,0.5,0,0>"
}

// What XML allows between a DOCTYPE's square brackets.
pub type Declaration =
  | entity(is_single: Bool, List<Filling>)
  | element
  | reference
  | comment(List<Filling>)
  | instruction(List<Filling>)

fn Declaration.text(self) -> Text {
  match self {
    :entity(is_single, value) => {
      quote = if is_single { "'" } else { "\"" }
      "<!ENTITY a-1-2 {quote}]>{filled(value, quote)}{quote}>"
    }
    :element => "<!ELEMENT p (#PCDATA|a--b)*>"
    :reference => "%iso-8859-1;"
    :comment(text) => Sample.comment(text).text()
    :instruction(text) => "<?page {filled(text, "?")}?>"
  }
}

pub type Sample =
  | paragraph_style(List<Filling>)
  | definition(List<Filling>, List<Filling>)
  | character_definition(List<Filling>)
  | indesign_style(List<Filling>, is_definition: Bool)
  | color_table(Color, List<Color>, Gap?)
  | code(Opener, List<Filling>)
  | element(List<Attribute>)
  | doctype(Gap, List<(Gap, List<Filling>)>, (List<(Declaration, Gap?)>, Gap?)?)
  | comment(List<Filling>)

pub fn Sample.text(self) -> Text {
  barred_in_name = "\"“”:=@<\r\n"
  match self {
    :paragraph_style(name) => "\n@{filled(name, barred_in_name)}:"
    :definition(name, parent) =>
      "\n@{filled(name, barred_in_name)}=[S\"{filled(parent, "{barred_in_name}]")}\",\"\"]"
    :character_definition(name) => "\n@{filled(name, barred_in_name)}=<Bf\"Times\">"
    :indesign_style(name, is_definition) => {
      escaped = indesign_name(name)
      if is_definition { "<DefineCharStyle:{escaped}=<cFont:Times>>" } else { "<cstyle:{escaped}>" }
    }
    :color_table(first, rest, gap) =>
      "<ColorTable:={first.text()}{rest.map(color => color.text()).join("")}{gap?.text else ""}>"
    :code(opener, rest) => "{opener.text}{filled(rest, "<>\r\n")}>"
    :element(attributes) => "<span{attributes.map(attribute => attribute.text()).join("")}>"
    :doctype(gap, ids, declarations) => {
      quoted = ids.map(((before, id)) => "{before.text}\"{filled(id, "\"<>")}\"")
      start = "<!DOCTYPE html{gap.text}PUBLIC{quoted.join("")}"
      some((all, last_gap)) = declarations else return "{start}>"
      inner = all.map(((declaration, after)) => "{declaration.text()}{after?.text else ""}")
      "{start}{gap.text}[{inner.join("")}]{last_gap?.text else ""}>"
    }
    :comment(text) => "<!-- {filled(text, "").replace("->", "- >")} -->"
  }
}
