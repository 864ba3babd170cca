module ex.test/pinned

go 1.23

require ex.test/pinned/api v1.0.0
