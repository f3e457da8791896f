test is_negated {
  "a in b"                 => false
  "a not in b"             => true
  "a is not(b)"            => true
  "a[0]not\nin b"          => true
  "a not in b is c"        => false
  "a is not b in c"        => false
  "knot in not_b"          => false
  "énot in b"              => false
  "a is (b is not c)"      => false
  "a is [not b, \{not c}]" => false
  "')' not in a"           => true
  "'' not in a"            => true
  "a is 'it\\'s not'"      => false
  "a is '''it's not'''"    => false
  "a is \"'\" ' not '"     => false
  "a # it's (\nnot in b"   => true
  "a is # not\nb"          => false
}

test "source that's cut off anywhere is still read" (source: Text) {
  expect not is_negated(source.replace("n", ""))
}
