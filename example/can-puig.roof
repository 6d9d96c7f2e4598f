roof: Can Puig
latitude: 42.1250
longitude: 2.3200
homes: 3

radio: ermita
  direction: 251
  beam: 20
  channel: 132
  partner: Ermita/masies
