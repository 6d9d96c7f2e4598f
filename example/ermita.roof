# A relay on the hill.
roof: Ermita
latitude: 42.1200
longitude: 2.3000
homes: 0

radio: poble
  direction: 180
  beam: 10
  channel: 5510 MHz
  width: 40
  partner: Ajuntament/nord

radio: masies
  direction: 90
  beam: 90
  channel: 132
  gain: 16
  partner: Can Puig/ermita
  partner: Ca l'Andreu/ermita
