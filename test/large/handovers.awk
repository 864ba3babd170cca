# Many changes are handed to many calls, and down a long chain. In `mixed`, only some copies are
# elements.
BEGIN {
  print "package large\ntype T struct{ A, B int }\nfunc (t *T) Try() bool { t.A = 1; return true }"
  print "func (t T) m0() int { return t.B }"
  for (i = 1; i <= size; i++) print "func (t T) m" i "() int { return t.m" i - 1 "() + t.m" i - 1 "() }"
  print "func handed(t T) {\nt.B++"
  for (i = 0; i < size; i++) print "t.A = " i "; t.m" size "()"
  print "}"

  print "func mixed(all []T, p *T) {\nvar t T"
  for (i = 0; i < size / 5; i++) print "t = all[0]; println(t.Try()); t = *p; println(t.Try())"
  print "}"
}
