module ex.test/replaced

go 1.23

require ex.test/replaced/api v1.0.0

replace ex.test/replaced/api => ./api
