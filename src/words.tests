fn shown(line: Str) -> Text { split(plain_text(line)).join(" ") }

test shown {
  ""                                         => ""
  "  took \t 12ms "                          => "took <#>"
  "moved -3.5 to 1,234,567."                 => "moved <#> to <#>,<#>,<#>."
  "sshd[411]: from 10.0.0.7:2222"            => "sshd[<#>]: from <#>"
  "GET /users/42/cart"                       => "GET /users/<#>/cart"
  "db-1.example.com:5432 is up"              => "<#>.example.com:<#> is up"
  "at org.h2.Driver.open(Driver.java:88)"    => "at org.<#>.Driver.open(Driver.java:<#>)"
  "job 123e4567-e89b-12d3-a456-426614174000 deadbeef" => "job <#> <#>"
  "link aa:bb:cc:dd:0e:ff fe80::a:b"         => "link <#> <#>"
  "mail to jo.ann@example.com."              => "mail to <#>."
  "job-bdaefafe job_BDAEFAFE 7.x-deadbeef:7" => "<#> <#> <#>"
  "job-defaced job-deadbeefy job-xdeadbeef"  => "job-defaced job-deadbeefy job-xdeadbeef"
  "édeadbeef-x x-deadbeefé"                  => "édeadbeef-x x-deadbeefé"
  "user=ann took=3s"                         => "user= ann took= <#>"
  `{"msg":"cache hit","size":12}`            => `{"msg": "cache hit", "size": <#>}`
  "用户123登录 café"                         => "用户<#>登录 café"
  "\u{1b}[1;31mERROR\u{1b}[0m disk"          => "ERROR disk"
}

test is_alarm {
  "ERROR"                => true
  `"failed",`            => true
  "java.io.IOException:" => true
  "terror"               => false
  "<#>"                  => false
}

test "a long line is known by its first words" {
  expect split("a ".repeat(300)) == split("a ".repeat(400))
}

test "the numbers in a line don't change its words" (first: Int, second: Int) {
  expect split("id={first} took {second}ms") == split("id=1 took 2ms")
}

test "no digit is left, whatever the bytes are" (line: List<u8>) {
  for word in split(plain_text(line)) {
    expect not word.is_empty() and not word.bytes.any(byte => byte.is_digit())
  }
}

test "only the first 200 words are kept" { expect split("word ".repeat(201)).size == 200 }

table Piece  | text: Str {
  word       | "job"
  hex_word   | "fee"
  number     | "7"
  dash       | "-"
  underscore | "_"
  dot        | "."
  colon      | ":"
  at         | "@"
  slash      | "/"
  comma      | ","
  equals     | "="
  space      | " "
  foreign    | "é"
  symbol     | "→"
}

type HexLetter = Int where 0 <= it < 12
type HexLetters = List<HexLetter> where 8 <= it.size <= 12

test "an identifier is masked the same whether or not it has a digit, wherever it is" (
  before: List<Piece>,
  drawn: HexLetters,
  after: List<Piece>,
) {
  id = drawn.map(at => copy "abcdefABCDEF"[at..at + 1]).join("")
  (start, end) = (before.map(piece => piece.text).join(""), after.map(piece => piece.text).join(""))

  // Letters beside it would make it part of a word.
  left = if before.last() is some(:word | :hex_word | :foreign) { "{start}-" } else { start }
  right = if after.first() is some(:word | :hex_word | :foreign) { "-{end}" } else { end }
  expect split("{left}{id}{right}") == split("{left}{id[..3]}4{id[4..]}{right}")
}
