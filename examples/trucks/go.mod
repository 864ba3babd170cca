module trucks

go 1.23
