import ../helpers { reports, set }

test "a color keeps its name" {
  colors = "<ColorTable:=<Black:COLOR:CMYK:Process:0,0,0,1>"
    + "<50-50 Blue:COLOR:CMYK:Process:0.5,0.5,0,0><80's Pink:COLOR:CMYK:Process:0,0.5,0,0>>\n"
  typed = "{colors}<ParaStyle:Body>\"It was <cColor:50-50 Blue>50-50<cColor:>,\" he said.\n"
  expect set(typed)
    == "{colors}<ParaStyle:Body>“It was <cColor:50-50 Blue>50–50<cColor:>,” he said.\n"
  expect reports(typed) == []
}

test "a definition that's never closed hides no copy" {
  start = "<ColorTable:=<Black:COLOR:CMYK:Process:0,0,0,1>\n<ParaStyle:Body>"
  expect set("{start}\"Yes\"--and 5 > 4") == "{start}“Yes”—and 5 > 4"
}
