module ex.test/old

go 1.21
