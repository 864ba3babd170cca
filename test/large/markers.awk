# Every other copy is marked, and a call ends a deep condition that keeps reading what it changes.
BEGIN {
  print "package large\ntype T struct{ A int }\nfunc (t *T) Try() bool { t.A = 1; return true }"
  print "func inTurn(m map[int]T) {\nvar t T"
  for (i = 0; i < size; i++) print "t = m[0] //lostwrite:scratch\nt.A++\nt = m[1]\nt.A++"
  print "}"

  print "func nested(all []T) bool {\nt := all[0]\nreturn t.A > 0 &&"
  for (i = 0; i < size; i++) { print "(t.A > " i " ||"; closing = closing ")" }
  print "t.Try()" closing "\n}"
}
