# Blanks list the names that can fill them.
{room} = kitchen | hall | bedroom | living room | guest room | reading nook | reading
{lamp} = reading light | desk lamp
{level} = 0..100

# Parts save typing.
<turn> = [please] (turn | switch)

room_on: <turn> on the {room} (light | lights)
room_off: <turn> off the {room} (light | lights)
room_level: set [the] {room} [light | lights] to {level} [% | percent]
dim_room: <turn> the {room} (light | lights) down
dim_lamp: <turn> the {lamp} down [a bit]
lamp_on priority 1: <turn> on the {lamp}

# Presets fill the blanks that a sentence doesn't.
room_level {room = bedroom} {level = 10}: bedtime [in the {room}]

# Nicknames are other ways to say a name.
{room = living room} = lounge | front room
{level = 50} = half
{level = 100} = full

# A request may begin with one wake word.
wake = hey house | computer
