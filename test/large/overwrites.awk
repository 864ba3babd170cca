# One variable is reused for many copies, whose originals are overwritten only at the end. In
# `sliced`, each loop's slice is cut from the last one's.
BEGIN {
  print "package large\ntype T struct{ A int }\nfunc (t *T) Set() { t.A = 1 }"
  print "func atOnce(m map[int]T, k int) {\nvar t T"
  for (i = 0; i < size; i++) print "if k > " i " { t = m[k] }; t.A = 1"
  print "m[0] = T{}\n}"

  print "func putOff(m map[int]T, k int) {\nvar t T"
  for (i = 0; i < size; i++) print "if k > " i " { t = m[k] }; defer t.Set()"
  print "m[0] = T{}\n}"

  print "func sliced(pair [2]T) {\ns := pair[:]"
  for (i = 0; i < size; i++) print "s = s[:]; for _, t := range s { t.A++ }"
  print "}"
}
