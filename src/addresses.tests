import ./helpers { Scrap, is_unchanged, joined, picked, reports, set }

test "an address comes out as it went in, and the text around it is set" {
  address = each(
    "https://example.com/a--b/21-14?q=it's#x--",
    "HTTP://localhost:8080/a--b",
    "www.example.com/2026-27/o'hare--plan",
    "example.co.uk/a--b",
    "deploy--7.example.org",
    "xn--bcher-kva.xn--p1ai",
    "bücher.example/a--b",
    "24-7.com",
    "10.0.0.1:80/a--b",
    "example.com?q=a--b",
    `https://example.com/?q="a--b"&r='c'`,
    "https://example.com/Items('a--b')",
    "https://example.com/<wbr>a--b<wbr>/c--d",
    "o'brien--desk@my--paper.com",
    "o'neil--x@example.com99",
    "https://example.com/wiki/'Allo'",
    "mailto:desk?subject=a--b",
    "s3://a--b/c--d",
    "example.com#!/a--b",
    "example.com?_a--b",
    "r--d&sales=x%y@example.com",
  )

  expect set("See -- {address} -- now") == "See — {address} — now"
  expect is_unchanged("{address}") and is_unchanged("(<u>{address}</u>).")
}

test "a dash may touch an address where it can't be part of it" {
  expect set("online--https://example.com/a--b") == "online—https://example.com/a--b"
  expect set("online--www.example.com--and free") == "online—www.example.com—and free"
  expect set("write desk@example.com--today") == "write desk@example.com—today"
  expect set("<u>example.com/a</u>--free") == "<u>example.com/a</u>—free"
}

test "the marks in an address stay, and the same marks beside it are set" {
  typed = """
    See "https://example.com/it's--21-14" or write to o'neil--x@example.com--today.
    It's at <u>www.example.com/<wbr>a--b</u>--free.
    """
  expect set(typed, "") == """
    See “https://example.com/it's--21-14” or write to o'neil--x@example.com—today.
    It’s at <u>www.example.com/<wbr>a--b</u>—free.
    """
  expect reports(typed) == []
}

test "abbreviations and decimals aren't addresses" {
  expect set("the U.S.--and at 9 p.m.--saw...well--3.5--up")
    == "the U.S.—and at 9 p.m.—saw...well—3.5—up"
}

test "an address may touch the text around it" {
  expect is_unchanged(
    each(
      "请见http://localhost/a--b",
      "see.http://localhost/a--b",
      "21-14.com1200",
      "555,7.com?&--z",
    )
  )
}

test "a host needs no scheme if it has a port and a path, or ends with the root's dot" {
  expect is_unchanged(each("localhost:80/a--b", "example.com./2026-27", "example.com.:80/a--b"))
  expect set("at example.com.--or so--at 9:30/10--late") == "at example.com.—or so—at 9:30/10—late"
}

test "a tag inside an address doesn't end it" {
  expect is_unchanged(
    each(
      "www<wbr>.example<wbr>.com<wbr>/2026-27",
      "https://example.com/a<wbr>--b<wbr>?q=it's",
      "www.<b>Courier</b>.com/rams--tickets",
      "o'neil<i>@example.com</i>",
    )
  )
}

test "a tag parts an address from a dash or a quote that's beside it" {
  expect set("online--<u>example.com/a</u>--free, 'Go'--'<u>desk@example.com</u>'")
    == "online—<u>example.com/a</u>—free, ‘Go’—‘<u>desk@example.com</u>’"
  expect set("(<u>example.com/a</u>)--and <u>example.com/a</u>'s, example.com/a<br>yes--no")
    == "(<u>example.com/a</u>)—and <u>example.com/a</u>’s, example.com/a<br>yes—no"
}

// The parts of addresses, after RFC 3986. Most would be set if they were copy.
table Label  | text: Str {
  plain      | "news"
  doubled    | "a--b"
  score      | "21-14"
  figure     | "7"
  accented   | "bücher"
  encoded    | "xn--p1ai"
  underscore | "a_b"
}

type Domain = com | museum | uk | xn

// `first` is apart so that a host always has a label.
data Host { first: Label, more: List<Label>, domain: Domain? }

fn Host.name(self) -> Text { ([@first] + @more).map(label => "{label.text}").join(".") }

// With no scheme, only a top-level domain shows that this is a host.
fn Host.full_name(self) -> Text {
  "{@name()}.{if @domain is :xn { "xn--p1ai" } else { (@domain else :com).name }}"
}

table Scheme | text: Str {
  https      | "https://"
  capitals   | "HTTP://"
  figure     | "s3://"
  compound   | "git+ssh://"
  with_user  | "ftp://o'neil--x:21-14@"
}

table PathStart | text: Str {
  path          | "/"
  port          | ":8080/"
  query         | "?q="
  private_query | "?_"
  empty_query   | "?&"
  fragment      | "#"
  route         | "#!/"
}

const in_paths = "abZ09-._~!$&'()*+,;=:@/?#%[]"
const in_mailboxes = "abZ09-._+'&=%"

// Picks a character from `choices` for each number, or else something that the rules would set.
fn spelled(picks: [u8], choices: Str) -> Text {
  parts = choices.char_list().map(c => "{c}") + ["--", "---", "21-14", "'s", "6'2", "''"]
  picks.map(pick => picked(parts, pick)).join("")
}

type Sample =
  | url(Scheme, Host, PathStart, List<u8>)
  | site(Host)
  | page(Host, PathStart, List<u8>)
  | rooted_page(Host, has_port: Bool, List<u8>)
  | local_page(Label, port: u16, List<u8>)
  | email(List<u8>, Host)

// A path ends with a letter here, since a period or a quote there would be the sentence's.
fn Sample.text(self) -> Text {
  match self {
    :url(scheme, host, start, path) => {
      name = if host.domain is none { host.name() } else { host.full_name() }
      "{scheme.text}{name}{start.text}{spelled(path, in_paths)}z"
    }
    :site(host) => host.full_name()
    :page(host, start, path) => "{host.full_name()}{start.text}{spelled(path, in_paths)}z"
    :rooted_page(host, has_port, path) =>
      "{host.full_name()}.{if has_port { ":8080" } else { "" }}/{spelled(path, in_paths)}z"
    :local_page(label, port, path) => "x{label.text}:{port}/{spelled(path, in_paths)}z"
    :email(mailbox, host) => "a{spelled(mailbox, in_mailboxes)}@{host.full_name()}"
  }
}

test "any address is kept, and hides nothing that's around it" (sample: Sample) {
  address = sample.text()
  typed = "See -- \"{address}\" or ({address}), 'now' -- {address}."
  expect set(typed, "") == "See — “{address}” or ({address}), ‘now’ — {address}."
  expect reports(typed) == []
}

test "any address is kept, whatever is around it" (
  before: List<Scrap>,
  sample: Sample,
  after: List<Scrap>,
  is_wrapped: Bool,
) {
  address = sample.text()
  expect set("{joined(before)}{address}{joined(after)}", "", is_wrapped).contains(address)
}

table Inserted   | text: Str              | is_styling: Bool {
  html_break     | "<wbr>"                | false
  xml_break      | "<WBR />"              | false
  indesign_break | "<0x200B>"             | false
  xpress_break   | `<\d>`                 | false
  bold           | "<b>"                  | true
  end_and_start  | "</b><span id='a--b'>" | true
}

// A place to break may go anywhere. A change of style goes where a part of the address starts or
// ends, since beside a dash or a quote it shows that the mark is the sentence's.
test "any address is kept with tags inside it" (sample: Sample, picks: List<(u8, Inserted)>) {
  plain = sample.text().char_list()
  var address = ""
  for at, c in plain {
    is_between_parts = at > 0
      and plain[at - 1] is not '-' | '\''
      and is_at(plain, if c is '.' | '/' | '@' | '?' { at + 1 } else { at }, is_letter_or_figure)
    for (place, tag) in picks {
      is_allowed = is_between_parts or not tag.is_styling
      if Int(place) % plain.size == at and is_allowed { address.add(tag.text) }
    }

    address.push_char(c)
  }

  expect set("See -- \"{address}\" -- now", "") == "See — “{address}” — now"
}
