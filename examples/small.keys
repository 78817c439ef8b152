row 0 a s d f g h j
slip neighbor 3

mode inbox
  command Star: s
  command Delete: d
    harmful
