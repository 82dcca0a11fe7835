import ./cells { among_256 }

test "with 256 colors, the fabrics are far from each other and from the table" {
  grounds = Fabric.all.map(fabric => Palette.coarse.look_of(fabric).ground) + [Palette.coarse.board]
  shown = grounds.map(ground => among_256(ground.color()))
  for at, one in shown {
    for other in shown[..at] {
      apart = [Int(one.red) - other.red, Int(one.green) - other.green, Int(one.blue) - other.blue]

      // That's two steps of the terminal's colors, in red, green or blue.
      expect apart.any(difference => difference.abs() >= 80)
    }
  }
}
