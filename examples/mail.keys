# Margaret's mail shortcuts, as her helper first set them up.

# Her keyboard, from the top. The number is how far the row is set in, counted in keys.
row 0     esc 1 2 3 4 5 6 7 8 9 0 - = backspace:2
row 0     tab:1.5 q w e r t y u i o p [ ]
row 1.75  a s d f g h j k l ; ' enter:2.25
row 2.25  z x c v b n m , . /
row 3.75  space:6.25

# Her slips. The more often she makes one, the less it costs.
slip double 2
slip double enter 1
slip neighbor 3
slip neighbor s d 2
slip brush 3
slip drop 4

safe 5       # An accident that scores less than this is too easy.
unnoticed 1  # She may type one more command before she sees that something is wrong.

mode inbox
  command Next letter: j
  command Star letter: s
  command Open letter: enter
    then reading
  command Open the bin: b
    then bin
  command Delete letter: d
    harmful
    yes d
    no esc

mode reading
  command Next page: space
  command Reply: enter
    then reply
  command Close letter: esc
    then inbox

mode reply
  command Send reply: enter
    harmful
    then inbox
  command Discard reply: x x
    harmful
    then reading

mode bin
  command Restore letter: r
  command Leave the bin: esc
    then inbox
  command Empty the bin: e
    harmful
    yes y
    no n
