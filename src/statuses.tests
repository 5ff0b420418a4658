fn status(line: Str) -> Str { find(line) else "" }

test status {
  `"GET /orders HTTP/1.1" 404 512`    => "404"
  `"GET /orders HTTP/2" 200 512`      => "200"
  `"GET / HTTP/2.0"  "503" 200`       => "503"
  `"GET / HTTP/1.1"200`               => "200"
  `"GET / HTTP/1.1" - 200`            => ""
  `GET / HTTP/1.1 200`                => ""
  `"GET / HTTP/1.1 " 200`             => ""
  `"GET / HTTP/" 200`                 => ""
  `"GET /v1.1" 200`                   => ""
  "status=100"                        => "100"
  "status=599, done"                  => "599"
  `status= "302"`                     => "302"
  "status=600"                        => ""
  "status=099"                        => ""
  "status=20"                         => ""
  "status=2000"                       => ""
  "status=0200"                       => ""
  "status=-200"                       => ""
  "status=200ms"                      => ""
  "status=200é"                       => ""
  "status=200…"                       => "200"
  "status=\t200"                      => ""
  "status =200"                       => ""
  "status: 200"                       => ""
  `{"status": "503"}`                 => "503"
  `{"status":200}`                    => "200"
  `{"http_status":200}`               => ""
  "upstream_status=502 status=200"    => "502"
  "status=2000 status=700 status=404" => "404"
  `status=301 "GET / HTTP/1.1" 200`   => "301"
  `"GET / HTTP/1.1" 200 status=301`   => "200"
  `status":200`                       => ""
  "status status=status=201"          => "201"
  "waited 500 seconds"                => ""
}

test "a status is found after any text that has none" (before: Text) {
  expect find("{before} status=418") == (find(before) else "418")
}
