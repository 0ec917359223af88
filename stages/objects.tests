test "two pixels get the same number just when both of theirs match" (picks: List<(u8, u8)>) {
  choices: [u32; 5] = [0, 1, 2, 65536, 0xffff_ffff]
  (first, own) = (picks.map(pick => choices[pick.0 % 5]), picks.map(pick => choices[pick.1 % 5]))
  objects = number_pairs(first, own)
  for a in 0..picks.size {
    for b in 0..a {
      expect (objects[a] == objects[b]) == (first[a] == first[b] and own[a] == own[b])
    }
  }
}
