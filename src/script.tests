test "every kind of line" {
  script = """
    # A comment, and then a blank line.

    put  A  Elite,  disk #1
    begin
      remove A
      put B Zork
    commit
    get B\r
    idle 250
    """

  expect parse(script) == [
    Step { line: 3, action: :commit([:put(Item("A", "Elite,  disk #1"))]) },
    Step { line: 4, action: :commit([:remove("A"), :put(Item("B", "Zork"))]) },
    Step { line: 8, action: :get("B") },
    Step { line: 9, action: :idle(250_000) },
  ]
}

fn mistake_in(script: [u8]) -> Text {
  _ = parse(script) catch e { return "{e.line}: {e.message}" }
  "none"
}

test mistake_in {
  ""                              => "none"
  "get A\nfetch A"                => "2: expected put, remove, get, idle, begin or commit"
  [0xff]                          => "1: this isn't UTF-8"
  "put A"                         => "1: a description has to be one printable line, and can't be blank"
  "remove A B"                    => "1: a label has to be one printable word"
  "idle -1"                       => "1: idle takes a whole number of milliseconds"
  "idle 1000000000000000\nidle 1" => "2: that's more idle time than the drive's clock can count"
  "begin\nidle 1\ncommit"         => "2: only put and remove can come between begin and commit"
  "begin\nbegin"                  => "2: only put and remove can come between begin and commit"
  "commit"                        => "1: this commit has no begin"
  "begin\nput A x"                => "1: this begin has no commit"
}

const mark = "\u{feff}"

table Line | text: Str {
  blank    | ""
  comment  | "# A note"
  put      | "put A Elite"
  indented | "  get A"
  begin    | "begin"
  commit   | "commit"
  idle     | "idle 5"
  mistake  | "fetch A"
}

table Ending | text: Str {
  lf         | "\n"
  cr         | "\r"
  cr_lf      | "\r\n"
}

test "a script means the same however its editors have saved it" (
  lines: List<(Line, Ending)>,
  last: Line,
) {
  var plain = "", saved: Text = each("", mark)
  for (line, ending) in lines {
    // An LF that comes straight after a CR is part of the same ending.
    if not (saved.ends_with("\r") and line is :blank and ending is :lf) {
      plain.add("{line.text}\n")
    }

    saved.add("{line.text}{ending.text}")
  }

  plain.add(last.text)
  saved.add(last.text)
  expect mistake_in(saved) == mistake_in(plain)
  if mistake_in(plain) == "none" { expect parse(saved) == parse(plain) }
}

test "a byte order mark anywhere else is a character like any other" {
  expect mistake_in(each("{mark}{mark}get A", " {mark}get A")).starts_with("1: expected put")
  expect mistake_in("\n{mark}get A").starts_with("2: expected put")
  expect parse("get {mark}A") == [Step { line: 1, action: :get("{mark}A") }]
}
