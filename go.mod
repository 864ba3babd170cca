module lostwrite

go 1.23
