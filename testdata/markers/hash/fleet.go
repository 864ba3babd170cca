package fleet

var initState = [4]uint64{1, 2, 3, 4}

func mix(h *[4]uint64, x uint64) {
	h[0] += x
	h[1] += x
	h[2] += x
	h[3] += x
}

func Sum(x uint64) uint64 {
	h := initState //lostwrite:scratch the last two words are dropped
	mix(&h, x)
	return h[0] ^ h[1]
}
