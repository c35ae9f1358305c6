# One digit for each valve of lab.txt, starting with valve 0. 1 is open.
2027-01-08T09:00:00Z 001100
2027-01-08T09:05:00Z 101100  # The transfer line is filled from the dewar,
2027-01-08T09:10:00Z 001100  # sealed off,
2027-01-08T09:12:00Z 001110  # and purged.
2027-01-08T09:13:00Z 001100
2027-01-08T10:00:00Z 001100
