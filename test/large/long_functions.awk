# One copy has many writes, one function has many copies, and a write ends a long chain of calls.
BEGIN {
  print "package large\ntype T struct{ A, B int }"
  print "func oneCopy(t T) {\nfor {"
  for (i = 0; i < size; i++) print "if t.B > " i " { t.A++ }"
  print "}\n}"

  print "func manyCopies(all []T) {"
  for (i = 0; i < size; i++) print "for _, t := range all { t.A++ }"
  print "}"

  print "func (t *T) m0() { t.A++ }"
  for (i = 1; i <= size; i++) print "func (t *T) m" i "() { t.m" i - 1 "(); t.m" i - 1 "() }"
  print "func longChain(t T) { t.m" size "() }"
}
