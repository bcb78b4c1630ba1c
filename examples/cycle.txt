# Most nodes see Birch before Cedar, Cedar before Dahlia, and Dahlia before Birch.
Aster:  arrives 10ms 10ms 10ms 10ms 50ms
Birch:  arrives 20ms 20ms 40ms 30ms 30ms
Cedar:  arrives 30ms 30ms 20ms 40ms 40ms
Dahlia: arrives 40ms 40ms 30ms 20ms 20ms
Elm:    arrives 50ms 50ms 50ms 50ms 10ms
