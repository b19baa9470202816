import ../helpers { is_unchanged, reports, set }
import ./samples { Attribute, Sample }

test "a tag may be wrapped before any of its parts" {
  expect is_unchanged(
    each(
      "<iframe src=\"a--b\"\n  allowfullscreen>",
      "<input\n  disabled\n  value=\"a--b\">",
      "<img src=\"a\"\n  photo_id=\"21-14\"\n  alt = \"b\">",
      "<!DOCTYPE nitf PUBLIC \"-//IPTC//DTD NITF 3.4//EN\"\n  \"nitf.dtd\">",
    )
  )
}

test "a wrapped tag may have a framework's attributes" {
  tag = "<a href=\"x\"\n  @click=\"n--\" (tap)=\"go('a')\"\n  [b]=\"1-2\" #c=\"d\" *e=\"f\">"
  typed = "<p>\"Hi,\" he said. {tag}\"More\"--now</a></p>\n<p>Ages <5--not >6.</p>\n"
  expect set(typed) == "<p>“Hi,” he said. {tag}“More”—now</a></p>\n<p>Ages <5—not >6.</p>\n"
  expect reports(typed) == []
}

test "a broken tag doesn't expose a sound one after it" {
  expect is_unchanged("<a href=\"x>Go <a\n  href=\"a--b\">")
}

test "a comment that's never closed ends at its bracket, as any tag would" {
  expect set("yes--<!-- a -- b>no--") == "yes—<!-- a -- b>no—"
  expect set("Mr. Lee<!--note>", "column = 7") == "Mr.\u{a0}Lee<!--note>"
}

test "a value that's never closed doesn't reach to the next tag's value" {
  expect set(`<a href="x>Go--now <a href="/y">`) == `<a href="x>Go—now <a href="/y">`
}

test "any element is kept after a tag whose value is never closed" (attributes: List<Attribute>) {
  tag = Sample.element(attributes).text()
  expect set("<a href={each("\"", "'")}x>Go <b\nid=\"a\" class='b'>{tag}").ends_with(tag)
  if not tag.has('\'') { expect set("<a href='x>Go {tag} players' <i>").contains(tag) }
}
