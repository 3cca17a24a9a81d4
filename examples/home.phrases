# Blanks list the names that can fill them.
{room} = kitchen | hall | living room | guest room | reading nook | reading
{lamp} = reading light | desk lamp
{level} = 0..100 | half | full

# Parts save typing.
<turn> = [please] (turn | switch)

room_on: <turn> on the {room} (light | lights)
room_off: <turn> off the {room} (light | lights)
room_level: set [the] {room} [light | lights] to {level} [% | percent]
dim_room: <turn> the {room} (light | lights) down
dim_lamp: <turn> the {lamp} down [a bit]
lamp_on priority 1: <turn> on the {lamp}
