// Tries tags of every format together. The cases of each one are beside its reader, in tags/.
import ./helpers { Scrap, is_unchanged, joined, reports, set }
import ./tags/samples { Sample }

test "a tag comes out as it went in, and the text around it is set" {
  tag = each(
    "<i>",
    "</i>",
    `<span class="a--b" title='it - is'>`,
    `<a title="1 > 0 -- <b>yes</b>" alt = 'a > -- b'>`,
    "<a\n  href=\"a--b\"\r\n  title=\"one --\ntwo\"\n>",
    `<a title="never -- closed>`,
    "<a\nhref=\"a--b\"title=\"c--d\">",
    "<!-- half\nclosed=\"yes\">",
    "<!-- the desk's note -- <b> \"cut\"\nthis -->",
    "<CharStyle:Agate - 6 pt>",
    `<f"Times--Bold">`,
    "<@Lead - in>",
    "<$>",
  )

  expect set("yes--{tag}no--{tag}") == "yes—{tag}no—{tag}"
}

test "angle brackets that aren't a tag are text" {
  expect set("3 < 4--and 5 > 4") == "3 < 4—and 5 > 4"
  expect set("at <5--not >6") == "at <5—not >6"
  expect set("x<y--so\nthen--y>x") == "x<y—so\nthen—y>x"
  expect set("x<y--so <i>yes</i>") == "x<y—so <i>yes</i>"
}

test "rules see through a tag that only styles" {
  expect set("<b>yes </b>-<i> no</i>") == "<b>yes </b>—<i> no</i>"
  expect is_unchanged("<b>- eggs</b>")
}

test "some tags start a new line" {
  expect is_unchanged("<P>eggs </p><p> - milk <br/> - bread <ParaStyle:List> - jam")
}

test "InDesign's and XPress's definitions, escapes and codes are kept" {
  expect is_unchanged(
    each(
      "<DefineParaStyle:Editor's Note - Body=<Nextstyle:Body><cFont:Times>>",
      `<ParaStyle:Head \> Deck - Two>`,
      "<CharStyle:<0x00C9>mile - 2>",
      `@Editor's Note - 2=<Bf"Times">`,
      `<-f"Times">`,
    )
  )
}

test "any tag is kept, and hides nothing that's around it" (sample: Sample, is_wrapped: Bool) {
  tag = sample.text()
  expect set("yes--{tag}no--way", "", is_wrapped) == "yes—{tag}no—way"
  expect reports("yes--{tag}no--way", is_wrapped) == []
}

test "any tag is kept, whatever is around it" (
  before: List<Scrap>,
  sample: Sample,
  after: List<Scrap>,
  is_wrapped: Bool,
) {
  // Without the word, two slashes could follow a style's colon, and make it an address's.
  tag = sample.text()
  expect set("{joined(before)}{tag}a{joined(after)}", "", is_wrapped).contains(tag)
}
