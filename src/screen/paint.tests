import ./cells { are_far_apart }

test "with 256 colors, the fabrics are far from each other and from the table" {
  grounds = Fabric.all.map(fabric => Palette.coarse.look_of(fabric).ground) + [Palette.coarse.board]
  for at, one in grounds {
    for other in grounds[..at] { expect are_far_apart(one.color(), other.color()) }
  }
}
