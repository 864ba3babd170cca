module scratch

go 1.23
