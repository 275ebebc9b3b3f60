// An example of each kind of text that marks.stet lists, and of some that's left alone.
test marked {
  "=1+1"         => "'=1+1"
  "-£500"        => "'-£500"
  " @a"          => "' @a"
  "007"          => "'007"
  "$5"           => "'$5"
  "true"         => "'true"
  "153188190039" => "'153188190039"
  "\ta"          => "'\ta"
  "a;=1"         => "a;'=1"
  "\"=1"         => "\"\"'=1"
  "'007"         => "''007"
  "'=1"          => "''=1"
  ""             => ""
  "26692601382"  => "26692601382"
  "a1"           => "a1"
  "'tis"         => "'tis"
  "Jan 5"        => "Jan 5"
}

test unmarked {
  "'-£500" => "-£500"
  "''007"  => "'007"
  "a;'=1"  => "a;=1"
  "'a1"    => "'a1"
}
