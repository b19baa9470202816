import ../helpers { reports, set }

test "a DOCTYPE may hold declarations" {
  doctype = each(
    `<!DOCTYPE nitf SYSTEM "nitf.dtd" [<!ENTITY a "b">]>`,
    "<!DOCTYPE nitf SYSTEM \"nitf.dtd\" [\n<!ENTITY a \"b--c\">\n]>",
  )

  typed = "{doctype}\n<p>\"Hi,\" he said.</p>"
  expect set(typed) == "{doctype}\n<p>“Hi,” he said.</p>"
  expect reports(typed) == []
}

test "a DOCTYPE that's never closed hides no copy" {
  start = each("<!DOCTYPE a [<!ENTITY b \"c\">\n<p>", "<!DOCTYPE a>", "<!DOCTYPE a \"b>")
  expect set("{start}Yes--\"no\" [sic]>") == "{start}Yes—“no” [sic]>"
}
