import ./helpers { is_unchanged, set }

test "a tag comes out as it went in, and the text around it is set" {
  tag = each(
    "<i>",
    "</i>",
    `<span class="a--b" title='it - is'>`,
    `<a title="1 > 0 -- <b>yes</b>" alt = 'a > -- b'>`,
    "<a\n  href=\"a--b\"\r\n  title=\"one --\ntwo\"\n>",
    `<a title="never -- closed>`,
    "<!-- the desk's note -- <b> \"cut\"\nthis -->",
    "<CharStyle:Agate - 6 pt>",
    `<f"Times--Bold">`,
    "<@Lead - in>",
    "<$>",
  )

  expect set("yes--{tag}no--{tag}") == "yes—{tag}no—{tag}"
}

test "a paragraph style starts its line" {
  expect set("@Body - First:yes--no\n@Cut--line:a") == "@Body - First:yes—no\n@Cut--line:a"
  expect set("\u{feff}@Body - First:yes--no") == "\u{feff}@Body - First:yes—no"
  expect set("ask @desk--now: go") == "ask @desk—now: go"
}

test "angle brackets that aren't a tag are text" {
  expect set("3 < 4--and 5 > 4") == "3 < 4—and 5 > 4"
  expect set("at <5--not >6") == "at <5—not >6"
  expect set("x<y--so\nthen--y>x") == "x<y—so\nthen—y>x"
  expect set("x<y--so <i>yes</i>") == "x<y—so <i>yes</i>"
}

test "rules see through a tag that only styles" {
  expect set("<b>yes </b>-<i> no</i>") == "<b>yes </b>—<i> no</i>"
  expect is_unchanged("<b>- eggs</b>")
}

test "some tags start a new line" {
  expect is_unchanged("<P>eggs </p><p> - milk <br/> - bread <ParaStyle:List> - jam")
}
