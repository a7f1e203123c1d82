// Resizes a map's regions so that each one's area shows its value.
