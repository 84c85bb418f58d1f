test shown {
  "push 1"          => "push 1"
  "breakfast"       => "breakfast"
  "wait while busy" => "wait while busy"
  "post a sentry"   => "post a sentry"
  "break"           => "`break`"
  "stop"            => "`stop`"
  "not ready"       => "`not ready`"
  "entry = 1"       => "`entry = 1`"
  "x or entry = 1"  => "`x or entry = 1`"
  "}"               => "`}`"
  "open \{"         => "`open \{`"
  "`stop`"          => "``stop``"
}

test negated {
  "is_red2"     => "not is_red2"
  "pop = 0"     => "not (pop = 0)"
  "a||b"        => "not (a||b)"
  "`not ready`" => "not (`not ready`)"
}
