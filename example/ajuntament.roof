# The town hall has the valley's fiber.
roof: Ajuntament
latitude: 42.1000
longitude: 2.3000
homes: 0
gateway: yes

radio: nord
  direction: 0
  beam: 10
  channel: 5510 MHz
  width: 40
  partner: Ermita/poble

radio: riu
  direction: 90
  beam: 40
  channel: 36
  partner: El Molí/poble
