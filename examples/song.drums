pattern groove
hihat |xxxxxxxx|
snare |.x.x|
kick  |x...xx..|

pattern cross      # three against four
ride  |xxx|
snare |.x.x|
kick  |xxxx|

fill roll from 3/4
tom   |xxx|

fill ending from 1/2
crash |x|
tom   |x|
snare |X|

play groove x3 groove+roll groove x3 groove+roll
play cross x3 cross+ending
