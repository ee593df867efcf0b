# Which limbs reach each instrument, favorite first. Charts list their rows in this order.
crash: RH LH
ride:  RH
hihat: RH LH
tom:   RH LH
snare: LH RH
kick:  RF
pedal: LF
