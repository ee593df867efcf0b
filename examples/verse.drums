pattern verse
hihat |xxxxxxxx|xxxxxxxo|
snare |.x.x|.x.x|

fill roll from 1/2
tom   |xxxxxx|

play Verse: verse x3
play verse+roll
play End: verse
