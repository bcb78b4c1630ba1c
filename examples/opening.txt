# Six galleries apply as the fair opens. Each reaches each node after a random delay.
Aster: sent 0ms
Birch: sent 10ms
Cedar: sent 15ms
Dahlia: sent 20ms
Elm: sent 400ms
Fern: sent 2s
