# One variable is reused for many copies. Each store is safe, unless an earlier copy may still be
# there.
BEGIN {
  print "package large\ntype T struct{ A, B int }"
  print "func inTurn(m map[int]T, k int) {\nvar t T"
  for (i = 0; i < size; i++) print "k++; t = m[k]; t.A++"
  print "}"

  print "func perhaps(m map[int]T, k int) {\nvar t T"
  for (i = 0; i < size / 5; i++) print "if k > " i " { t = m[k] }; t.A = 1"
  print "}"
}
