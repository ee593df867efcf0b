pattern hats
hihat |xx|

pattern beat
hihat |xx|
snare |.x|

fill roll from 1/2 keep hihat snare
tom   |xx|

play hats+roll beat+roll
