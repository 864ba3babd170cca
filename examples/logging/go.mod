module logging

go 1.23
