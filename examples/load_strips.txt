Instrument packs at 2027-01-08 08:30, Tokyo time

Released (2)
  P-101
  P-102

Waiting (1)
  P-105
    - no result yet for the load's type 4 strip

Due for reprocessing (2)
  P-103
    - the type 4 strip failed
  P-104
    - the load's type 4 strip failed

Incomplete kits (0)

Failed machine tests (0)
