# A storage dewar fills a cryostat through a transfer line. Boil-off goes to a recovery bag.
tank dewar
tank cryostat
tank bag
pipe transfer-line
pipe return-line
vent roof

valve 0 supply   dewar         transfer-line
valve 1 inlet    transfer-line cryostat
valve 2 boil-off cryostat      return-line
valve 3 recovery return-line   bag
valve 4 purge    transfer-line roof
valve 5 relief   return-line   roof

# `openings` sets aside a purge that lasts for 30 seconds or less.
routine purge 30
