Instrument packs at 2027-01-08 08:30, Tokyo time

Released (1)
  P-101

Waiting (1)
  P-103
    - no result yet for the type 4 strip

Due for reprocessing (2)
  P-102
    - the holding time was 200 s, but handpiece needs at least 210 s
  P-104
    - held by the failed helix test of machine B at 2027-01-08 08:00

Incomplete kits (2)
  filling
    - lacks 1 × mirror
    - lacks 1 × handpiece
    - pack P-102 isn't released
  extraction
    - lacks 1 × mirror
    - lacks 2 × forceps
    - pack P-103 isn't released
    - pack P-104 isn't released

Failed machine tests (1)
  helix test of machine B at 2027-01-08 08:00
    - holds every load since the pass at 2027-01-07 08:00, until that test passes again
