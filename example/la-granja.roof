roof: La Granja
latitude: 42.0950
longitude: 2.3240
homes: 1

radio: molí
  direction: 307
  beam: 20
  channel: 48
  partner: El Molí/granja

# Wi-Fi for the yard. It has no partner, but the neighbors can hear it.
radio: era
  direction: 0
  beam: 360
  channel: 36
  power: 17
