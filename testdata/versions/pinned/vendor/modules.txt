# ex.test/pinned/api v1.0.0
## explicit; go 1.23
ex.test/pinned/api
