import ./helpers { set, set_visibly }

// A ~ in `printed` is a nonbreaking space that has to be added.
fn check_ties(printed: Str, sheet: Str = "") {
  expect set_visibly(printed.replace("~", " "), sheet) == printed
}

test "a title stays with its name" {
  check_ties("Mr.~Smith, ex-Gov.~Émile Roy, Lt.~Gov.~Ann Lee and (Mayor~de Blasio)")
  check_ties("<b>Dr.</b>~<i>Jones</i>")
  check_ties("on Lake Shore Dr. The Mayor said so to Mr.\nSmith, and to AMr. Jones.")
}

test "a figure stays with its unit, and a label with its figure" {
  check_ties("5~feet, $3.2~million, 1,200~km, 2½~miles, 20~°C and 9:30~a.m. on Jan.~8, at No.~1")
  check_ties("5 men, 2 in all, five feet, 5\tfeet and 5   feet")
}

test "an area code stays with its number" { check_ties("(312)~555-0147, but (12) 21–14") }

test "the paper's sheet says what's tied" {
  check_ties(
    "Ald.~Ray, Mr. Fox, 5~km/h, 5 feet, Ward~5",
    "titles = Ald.\nunits = km/h\nlabels += Ward",
  )
}

test "a sheet's word matches whether its marks or the copy's are straight or set" {
  sheet = "units += {each("o'clock", "o’clock")}"
  expect set("5 {each("o'clock", "o’clock")}", sheet) == "5\u{a0}o’clock"
  expect set("5 o'clock", "units += o'clock\nunits -= o’clock") == "5 o’clock"
}

test "a run may fill the column, but not exceed it" {
  check_ties("Mr.~Smith", "column = 9")
  check_ties("Mr. Smith", "column = 8")
  check_ties("Lt.~Gov.~Lee", "column = 12")
  check_ties("Lt.~Gov. Lee", "column = 11")
  check_ties("Lt. Gov. Lee", "column = 7")
}

test "a run is measured as it's printed" {
  check_ties("<b>Mr.</b>~<i>Émile</i><br>more", "column = 9")
  check_ties("(Mr. Smith),", "column = 11")
  check_ties("Mr. Smith-Jones", "column = 14")
  expect set("\"Mr. Lee--no\"", "column = 12") == "“Mr.\u{a0}Lee—no”"
  expect set("\"Mr. Lee--no\"", "column = 11") == "“Mr. Lee—no”"
}

test "a nonbreaking space that was typed is kept, and counts in its run" {
  expect set("Mr. Al\u{a0}Lee", "column = 9") == "Mr. Al\u{a0}Lee"
  expect set("Mr. Al\u{a0}Lee", "column = 10") == "Mr.\u{a0}Al\u{a0}Lee"
}

test "a code that prints a character takes room in its run" {
  code = each(`<\#233>`, "<0x00E9>")
  check_ties("Mr. Jos{code} left", "column = 7")
  check_ties("Mr.~Jos{code} left", "column = 8")
}
