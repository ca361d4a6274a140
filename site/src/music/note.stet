pub type Instrument = tuba | trombone | horn | trumpet | snare | cymbal
