module ex.test/pinned/api

go 1.23
