roof: Ca l'Andreu
latitude: 42.1150
longitude: 2.3250
homes: 2

radio: ermita
  direction: 255
  beam: 20
  channel: 132
  partner: Ermita/masies
