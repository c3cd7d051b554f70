# What a memo can be about: its subject line, and then its names in the text.

Photocopier: copier|photocopier|Xerox|duplicator|new Xerox machine|upstairs copier

Refrigerator: fridge|refrigerator|icebox|kitchen fridge|communal cooler|upright freezer

Stapler: stapler|good stapler|heavy stapler|electric stapler|unit stapler|Acme stapler

Coffee maker: urn|coffee maker|percolator|kettle|espresso machine|drip brewer

Lobby fern: fern|lobby plant|greenery|office shrub|potted specimen|ornamental fern

Elevator: lift|elevator|north elevator|goods lift|service car|rear hoist

Shredder: shredder|paper cutter|document eater|confetti unit|legal shredder

Water cooler: cooler|water jug|dispenser|fountain|hydration unit|aqua station

Microwave: oven|microwave|reheater|kitchen unit|lunch warmer|soup zapper

Thermostat: dial|thermostat|heat knob|climate unit|air control|room regulator

Supply closet: closet|supply room|utility nook|cupboard|pen locker|envelope depot

Projector: projector|overhead|slide unit|viewer|graph lantern|AV equipment
