# Many copies are taken from one that many closures use, and many lost writes may be other trucks.
BEGIN {
  print "package large\ntype W struct{ A int }\ntype T struct{ W W; B int }"
  print "func usedLate(all []T, use func(func())) {\nt := all[0]"
  for (i = 0; i < size; i++) print "{ w := t.W; w.A++ }; use(func() { println(t.B) })"
  print "all[0] = T{}\n}"

  print "func substituted(all []T, k int) {\nfor _, t := range all {"
  for (i = 0; i < size; i++) print "if k == " i " { t = all[k]; continue }"
  print "}\n}"

  print "func shared(m map[int]T, use func(func())) {\nvar k int\nvar t T\nfor k, t = range m {"
  for (i = 0; i < size; i++) print "{ u := t; u.B = k; use(func() { println(u.W.A) }) }"
  print "}\n}"
}
