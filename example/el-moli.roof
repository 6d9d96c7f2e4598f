roof: El Molí
latitude: 42.1000
longitude: 2.3150
homes: 6

radio: poble
  direction: 270
  beam: 20
  channel: 36
  partner: Ajuntament/riu

radio: granja
  direction: 127
  beam: 20
  channel: 44
  partner: La Granja/molí
