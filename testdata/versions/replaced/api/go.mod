module ex.test/replaced/api

go 1.23
