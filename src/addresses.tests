import ./helpers { is_unchanged, set }

test "an address comes out as it went in, and the text around it is set" {
  address = each(
    "https://example.com/a--b/21-14?q=it's#x--",
    "HTTP://localhost:8080/a--b",
    "www.example.com/2026-27/o'hare--plan",
    "example.co.uk/a--b",
    "deploy--7.example.org",
    "xn--bcher-kva.xn--p1ai",
    "bücher.example/a--b",
    "24-7.com",
    "10.0.0.1:80/a--b",
    "example.com?q=a--b",
    `https://example.com/?q="a--b"&r='c'`,
    "https://example.com/Items('a--b')",
    "https://example.com/<wbr>a--b<wbr>/c--d",
    "o'brien--desk@my--paper.com",
    "o'neil--x@example.com99",
    "https://example.com/wiki/'Allo'",
    "mailto:desk?subject=a--b",
  )

  expect set("See -- {address} -- now") == "See — {address} — now"
  expect is_unchanged("{address}") and is_unchanged("(<u>{address}</u>).")
}

test "a dash may touch an address where it can't be part of it" {
  expect set("online--https://example.com/a--b") == "online—https://example.com/a--b"
  expect set("online--www.example.com--and free") == "online—www.example.com—and free"
  expect set("write desk@example.com--today") == "write desk@example.com—today"
  expect set("<u>example.com/a</u>--free") == "<u>example.com/a</u>—free"
}

test "abbreviations and decimals aren't addresses" {
  expect set("the U.S.--and at 9 p.m.--saw...well--3.5--up")
    == "the U.S.—and at 9 p.m.—saw...well—3.5—up"
}
