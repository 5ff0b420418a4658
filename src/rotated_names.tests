test is_rotated_name {
  "app.1", "app"          => true
  "app-2027-01-06", "app" => true
  "app.old", "app"        => true
  "app.2.gz", "app"       => false
  "app2", "app"           => false
  "app", "app"            => false
}

test is_dated_name {
  "app.2027-01-06.log", "app.log"       => true
  "app-2027-01-06.0.log", "app.log"     => true
  "app_20000101T1-2_3..log", "app.log"  => true
  "app.20280229.log", "app.log"         => true
  "a.b-20270106.c", "a.b.c"             => true
  "a-20270106.b.c", "a.b.c"             => false
  "app.20270229.log", "app.log"         => false
  "app.1999-12-31.log", "app.log"       => false
  "app.19991231.log", "app.log"         => false
  "app.2027-0106.log", "app.log"        => false
  "app.202701-06.log", "app.log"        => false
  "app.2027_01_06.log", "app.log"       => false
  "app.-2027010.log", "app.log"         => false
  "app.2027010.log", "app.log"          => false
  "app20270106.log", "app.log"          => false
  "appT20270106.log", "app.log"         => false
  "app.2027-01-06.error.log", "app.log" => false
  "app.2027-01-06.log.gz", "app.log"    => false
  "app.2027-01-06", "app.log"           => false
  "app-2.log", "app.log"                => false
  "app.log", "app.log"                  => false
}
