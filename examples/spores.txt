Instrument packs at 2027-01-08 08:30, Tokyo time

Released (1)
  P-101

Waiting (1)
  P-105
    - no passing spore test ran in the load

Due for reprocessing (1)
  P-102
    - used on visit V-1 at 2027-01-07 15:00

Incomplete kits (0)

Failed machine tests (1)
  helix test of machine B at 2027-01-08 08:00
    - holds every load since the pass at 2027-01-07 08:00, until that test passes again

Incubating machine tests (1)
  spore test of machine A at 2027-01-07 12:40
    - result due by the end of 2027-01-09

Visits to follow up (1)
  V-2
    - pack P-090 from load B-17, used at 2027-01-07 18:30
