module ex.test/new

go 1.22
