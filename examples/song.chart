# 12 bars, 4 different
# ! marks impossible moments in D
play (A x3 B) x2 C x3 D

pattern A  # 6 times, first at bar 1
  hihat |x     x     x     x     x     x     x     x     |  # right hand
  snare |.           x           .           x           |  # left hand
  kick  |x     .     .     .     x     x     .     .     |  # right foot

pattern B  # 2 times, first at bar 4
  hihat |x     x     x     x     x     x     .     .     |  # right hand
  tom   |.   .   .   .   .   .   .   .   .   x   x   x   |  # R right hand, L left hand
  #                                          R   L   R
  snare |.           x           .           .           |  # left hand
  kick  |x     .     .     .     x     x     .     .     |  # right foot

pattern C  # 3 times, first at bar 9
  ride  |x               x               x               |  # right hand
  snare |.           x           .           x           |  # left hand
  kick  |x           x           x           x           |  # right foot

pattern D  # bar 12
  crash |.                       x                       |
  ride  |x               x               .               |  # right hand
  tom   |.                       x                       |
  snare |.           x           X           .           |  # left hand
  kick  |x           x           .           .           |  # right foot
  #                              !
  # impossible at 1/2: crash (RH LH), snare (LH RH), tom (RH LH)
